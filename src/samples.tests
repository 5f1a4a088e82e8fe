// Helpers for the tests, which give times as hours since the start of 2027.
import ./games { Ending, Game, Reason, TimeControl }
import ./periods { Period }
import ./spans { Span }

pub const micros_per_hour = 3_600_000_000

pub fn hour(hours: Int) -> Moment { Moment.from_seconds(1_798_761_600) + 1h * hours }

pub fn hours(start: Int, end: Int) -> Span { Span { start: hour(start), end: hour(end) } }

// Ann has White and Bo has Black. They start at hour 0 with 48 hours each, and gain 24 hours for
// every two moves.
pub fn game_in_play(moves: [Int], now: Int) -> Game {
  Game {
    id: "1",
    version: 1,
    as_of: hour(now),
    white: "ann",
    black: "bo",
    control: TimeControl { initial_seconds: 48 * 3600, bonus_seconds: 24 * 3600, bonus_moves: 2 },
    started_at: hour(0),
    moves: moves.map(move => hour(move)),
    pauses: [],
    corrections: [],
    ending: none,
  }
}

// The record is read 100 hours after the game ended.
pub fn ended_game(moves: [Int], reason: Reason, at: Int) -> Game {
  Game { ..game_in_play(moves, at + 100), ending: Ending { reason, at: hour(at) } }
}

pub fn outage(start: Int, end: Int) -> Period { Period { player: none, span: hours(start, end) } }

pub fn leave(player: Str, start: Int, end: Int) -> Period {
  Period { player, span: hours(start, end) }
}
