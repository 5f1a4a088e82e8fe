// The numbers that a ruling shows for each player, and the proofs that they match its correction.
import ./games { Correction, Game, Micros, Side }
import ./periods { Period }
import ./reruns { is_applied }
import ./rulings { Ruling, is_charged, is_due, is_fair, is_final, is_owed_nothing, ran_excused }
import ./spans { Span, count_covered, covers, total_length }

pub type Length = Micros where it >= 0
pub type Reading = Micros where it >= Int.min_value()  // It's over by at most the game's length.

pub data Figures {
  credited: Length,  // by this ruling
  earlier: Micros,   // the rest of the excused time, which was credited before
  left: Reading,     // on the corrected clock, and negative if it ran over
}

// `game` is the record that the ruling was made on, before its correction.
pub fn Figures.of(game: Game, ruling: Ruling, side: Side) -> Figures {
  account = if side is :white { ruling.white } else { ruling.black }
  whole_game = Span { start: game.started_at, end: game.end() }
  credited = account.due.length_in(whole_game)
  Figures {
    credited,
    earlier: account.excused.length_in(whole_game) - credited,
    left: game.time_left(side, account.charged, game.moves.size),
  }
}

// ## What the figures mean

spec fn instants(game: Game) -> [Int] { range_list(game.started_at.micros(), game.end().micros()) }

// What a player's clock shows at the end of a record, with the credits in it and no others.
pub spec fn recorded_clock(game: Game, side: Side) -> Int {
  own_moves = if side is :white { (game.moves.size + 1) / 2 } else { game.moves.size / 2 }
  bonuses = own_moves / game.control.bonus_moves
  allowed = (game.control.initial_seconds + game.control.bonus_seconds * bonuses) * 1_000_000
  allowed - instants(game)
    .count(instant => game.is_running(side, instant) and not game.was_credited(side, instant))
}

pub proof fn figures_are_true(game: Game, periods: [Period], ruling: Ruling, side: Side) {
  require ruling.is_true(game, periods)

  spec figures = Figures.of(game, ruling, side)
  claim figures.credited == instants(game).count(instant => is_due(game, periods, side, instant))
  claim figures.earlier == instants(game).count(instant => {
    ran_excused(game, periods, side, instant) and game.was_credited(side, instant)
  })

  claim figures.left == recorded_clock(game, side) + figures.credited

  account = if side is :white { ruling.white } else { ruling.black }
  count_same(
    instants(game),
    instant => covers(account.due.spans, instant),
    instant => is_due(game, periods, side, instant),
  )
  count_splits(
    instants(game),
    instant => covers(account.excused.spans, instant),
    instant => is_due(game, periods, side, instant),
    instant => ran_excused(game, periods, side, instant) and game.was_credited(side, instant),
  )
  count_splits(
    instants(game),
    instant => game.is_running(side, instant) and not game.was_credited(side, instant),
    instant => is_due(game, periods, side, instant),
    instant => covers(account.charged.spans, instant),
  )
}

// The amount that's shown is what the server adds to that player's clock, and the verdict is
// `:reopened` just when the server reopens the game.
pub proof fn ruling_matches_correction(
  game: Game,
  periods: [Period],
  ruling: Ruling,
  correction: Correction,
  side: Side,
) {
  require ruling.is_true(game, periods), is_fair(correction, game, periods)
  claim Figures.of(game, ruling, side).credited
    == total_length(if side is :white { correction.white } else { correction.black })
  claim (ruling.verdict is :reopened) == correction.reopens

  credit = if side is :white { correction.white } else { correction.black }
  figures_are_true(game, periods, ruling, side)
  count_same(
    instants(game),
    instant => covers(credit, instant),
    instant => is_due(game, periods, side, instant),
  )
  spans.length_is_count(credit, game.started_at.micros(), game.end().micros())
}

// If there's nothing to send, the ruling shows nothing as done. A final result shows no figures.
pub proof fn nothing_owed_shows_nothing(game: Game, periods: [Period], ruling: Ruling, side: Side) {
  require ruling.is_true(game, periods), is_owed_nothing(game, periods)
  claim ruling.verdict is not :reopened
  claim ruling.verdict is :result_stands(_) or Figures.of(game, ruling, side).credited == 0

  figures_are_true(game, periods, ruling, side)
}

// After a forfeit, the clock that's shown is the one on the corrected record. So a player who's
// told that the game was reopened comes back to just that much time, which is more than none.
pub proof fn players_resume_with_the_clock_shown(
  game: Game,
  periods: [Period],
  ruling: Ruling,
  correction: Correction,
  corrected: Game,
  side: Side,
) {
  require ruling.is_true(game, periods), is_fair(correction, game, periods)
  require is_applied(game, correction, corrected), game.ending is not none
  claim Figures.of(game, ruling, side).left == recorded_clock(corrected, side)
  claim if correction.reopens and (side is :white) == (game.moves.size % 2 == 0) {
    recorded_clock(corrected, side) > 0
  }

  start = game.started_at.micros()
  figures_are_true(game, periods, ruling, side)
  reruns.nothing_more_is_owed(game, periods, correction, corrected)
  prove every instant: Int {
    is_charged(corrected, periods, side, instant) == is_charged(game, periods, side, instant)
  } by {
    reruns.charges_are_kept(game, periods, correction, corrected, instant)
  }

  count_same(
    instants(corrected),
    instant => corrected.is_running(side, instant) and not corrected.was_credited(side, instant),
    instant => is_charged(game, periods, side, instant),
  )
  closed = range_list(game.end().micros(), corrected.end().micros())
  prove instants(corrected) == instants(game) + closed
  count_join(instants(game), closed, instant => is_charged(game, periods, side, instant))
  count_range(closed, instant => is_charged(game, periods, side, instant))
  count_splits(
    instants(game),
    instant => game.is_running(side, instant) and not game.was_credited(side, instant),
    instant => is_due(game, periods, side, instant),
    instant => is_charged(game, periods, side, instant),
  )
}

proof fn count_splits(
  items: [Int],
  whole: fn(Int) -> Bool,
  part: fn(Int) -> Bool,
  rest: fn(Int) -> Bool,
) {
  require every item in items { Int(whole(item)) == Int(part(item)) + Int(rest(item)) }
  claim items.count(whole) == items.count(part) + items.count(rest)

  if items.size > 0 { count_splits(items[..items.size - 1], whole, part, rest) }
}
