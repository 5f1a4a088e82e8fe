// A game as the server records it (API.md), and the replay of its clocks.
import json { Json }
import ./spans { Span, TimeSet, covers }

pub table Side | title: Str {
  white        | "White"
  black        | "Black"
}

// Each player starts with `initial_seconds`, and gains `bonus_seconds` after every `bonus_moves` of
// their own moves.
pub data TimeControl { initial_seconds: u32, bonus_seconds: u32, bonus_moves: Positive }
pub type Positive = Int where it >= 1

pub type Reason = timeout | resignation | agreed_draw | checkmate | stalemate | other
pub data Ending { reason: Reason, at: Moment }

// What one ruling changed. `white` and `black` are the times that were given back to each player.
pub data Correction { id: Text, white: List<Span>, black: List<Span>, reopens: Bool }
pub Correction is Json

// The lists have no defaults, since taking missing corrections as none would credit them again.
pub data Game {
  id: Text,
  version: Int,   // changes whenever the game does
  as_of: Moment,  // the server's time when it gave this record
  white: Text,
  black: Text,
  control: TimeControl,
  started_at: Moment,
  moves: List<Moment>,  // when each move was made, with White's first
  pauses: List<Span>,   // when neither clock ran, as between a forfeit and its reopening
  corrections: List<Correction>,
  ending: Ending?,
} where is_in_order(started_at, moves, ending?.at else as_of, as_of), "its times are out of order"

pub Game is Json { writes_null = true }

fn is_in_order(start: Moment, moves: [Moment], end: Moment, as_of: Moment) -> Bool {
  start <= end <= as_of and moves.is_sorted() and moves.all(move => start <= move <= end)
}

// An amount of time on a clock. The bonuses of a long game could overflow a Duration.
pub type Micros = i128

pub fn Game.player(self, side: Side) -> Str {
  if side is :white { @white } else { @black }
}

// Returns when the game ended, or for a game in play, how far its record goes.
pub fn Game.end(self) -> Moment {
  // The claims about clocks call this too, so a slip here would change them along with the code.
  claim result == if @ending is some(ending) { ending.at } else { @as_of }

  @ending?.at else @as_of
}

// ## Whose clock ran when

// Turns count from 0. The last is `moves.size`, in which no move has been made.
pub fn side_in_turn(turn: Size) -> Side {
  if turn % 2 == 0 { :white } else { :black }
}

fn Game.turn_start(self, turn: Size) -> Moment {
  require turn <= @moves.size

  if turn == 0 { @started_at } else { @moves[turn - 1] }
}

pub fn Game.turn_end(self, turn: Size) -> Moment {
  require turn <= @moves.size

  if turn == @moves.size { @end() } else { @moves[turn] }
}

// A clock runs while the game is in play, it isn't paused, and it's that player's move.
pub spec fn Game.is_running(self, side: Side, instant: Int) -> Bool {
  @started_at.micros() <= instant < @end().micros()
    and not covers(@pauses, instant)
    and (side is :white) == (moves_made(@moves, instant) % 2 == 0)
}

pub spec fn moves_made(moves: [Moment], instant: Int) -> Int {
  moves.count(move => move.micros() <= instant)
}

proof fn count_finds_turn(moves: [Moment], instant: Int) {
  require moves.is_sorted()
  claim every i in 0..moves.size {
    (moves[i].micros() <= instant) == (i < moves_made(moves, instant))
  }
}

pub fn Game.running_time(self, side: Side) -> TimeSet {
  claim every instant: Int { result.has(instant) == @is_running(side, instant) }

  var turns = List<Span>()
  for turn in 0..@moves.size + 1 {
    invariant every instant: Int {
      covers(turns, instant)
        == (@started_at.micros() <= instant < @end().micros()
          and moves_made(@moves, instant) < turn
          and (side is :white) == (moves_made(@moves, instant) % 2 == 0))
    }

    span = Span { start: @turn_start(turn), end: @turn_end(turn) }
    prove every instant: Int {
      span.has(instant)
        == (@started_at.micros() <= instant < @end().micros()
          and moves_made(@moves, instant) == turn)
    } by {
      count_finds_turn(@moves, instant)
    }

    if side_in_turn(turn) == side { turns.push(span) }
  }

  TimeSet.of(turns).without(TimeSet.of(@pauses))
}

// ## What has been given back

pub fn Correction.credit(self, side: Side) -> [Span] {
  if side is :white { @white } else { @black }
}

pub spec fn Game.was_credited(self, side: Side, instant: Int) -> Bool {
  any correction in @corrections {
    covers(if side is :white { correction.white } else { correction.black }, instant)
  }
}

pub fn Game.credited_time(self, side: Side) -> TimeSet {
  claim every instant: Int { result.has(instant) == @was_credited(side, instant) }

  var credits = List<Span>()
  for at, correction in @corrections {
    invariant every instant: Int {
      covers(credits, instant)
        == any done in @corrections[..at] { covers(done.credit(side), instant) }
    }

    credits.extend(correction.credit(side))
  }

  TimeSet.of(credits)
}

// ## Reading a clock

// Returns all the time that a player has been allowed once they've made this many moves.
pub fn TimeControl.allowance(self, own_moves: Size) -> Micros {
  claim result == (@initial_seconds + @bonus_seconds * (own_moves / @bonus_moves)) * 1_000_000

  bonuses = i128(own_moves / @bonus_moves)
  (i128(@initial_seconds) + i128(@bonus_seconds) * bonuses) * 1_000_000
}

// Returns what a player's clock shows at the end of a turn, before any bonus for that turn's move.
// `charged` is the time that counts against the player.
pub fn Game.time_left(self, side: Side, charged: TimeSet, turn: Size) -> Micros {
  require turn <= @moves.size

  own_moves = if side is :white { (turn + 1) / 2 } else { turn / 2 }
  used = charged.length_in(Span { start: @started_at, end: @turn_end(turn) })
  @control.allowance(own_moves) - used
}
