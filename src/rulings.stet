// Decides what is due in one game. Nothing here calls the server.
import ./games { Correction, Game, Micros, Reason, Side, side_in_turn }
import ./periods { Period, excused_time, is_excused }
import ./spans { Span, TimeSet, are_apart, count_covered, covers }

pub type Verdict =
  | play_continues
  | reopened
  | clock_expired(turn: Size)  // The forfeit stands: the corrected clock ran out in this turn.
  | loser_not_excused          // The forfeit stands: only the winner had excused time.
  | already_credited           // The forfeit stands: the loser has had all their credit.
  | result_stands(Reason)      // The game didn't end on time.

// One player's clock, corrected.
pub data Account {
  excused: TimeSet,  // when it ran in this run's periods
  due: TimeSet,      // the part of that which hasn't been credited yet
  charged: TimeSet,  // when it ran with no excuse, in this run or an earlier one
}

pub data Ruling { verdict: Verdict, white: Account, black: Account }

// ## The rules, instant by instant

pub spec fn ran_excused(game: Game, periods: [Period], side: Side, instant: Int) -> Bool {
  game.is_running(side, instant)
    and is_excused(periods, if side is :white { game.white } else { game.black }, instant)
}

pub spec fn is_due(game: Game, periods: [Period], side: Side, instant: Int) -> Bool {
  ran_excused(game, periods, side, instant) and not game.was_credited(side, instant)
}

pub spec fn is_charged(game: Game, periods: [Period], side: Side, instant: Int) -> Bool {
  game.is_running(side, instant)
    and not ran_excused(game, periods, side, instant)
    and not game.was_credited(side, instant)
}

// What the corrected clock of the player to move shows at the end of a turn.
pub spec fn corrected_clock(game: Game, periods: [Period], turn: Int) -> Int {
  side: Side = if turn % 2 == 0 { :white } else { :black }
  end = if 0 <= turn < game.moves.size { game.moves[turn] } else { game.end() }
  bonuses = turn / 2 / game.control.bonus_moves
  allowed = (game.control.initial_seconds + game.control.bonus_seconds * bonuses) * 1_000_000
  allowed - range_list(game.started_at.micros(), end.micros())
    .count(instant => is_charged(game, periods, side, instant))
}

// The player who was to move lost on time, is due some credit, and on the corrected clock had time
// left at the end of each of their turns.
pub spec fn was_wrongly_forfeited(game: Game, periods: [Period]) -> Bool {
  loser: Side = if game.moves.size % 2 == 0 { :white } else { :black }
  game.ending is some(ending)
    and ending.reason is :timeout
    and (any instant: Int { is_due(game, periods, loser, instant) })
    and every turn in 0..=game.moves.size {
      if turn % 2 == game.moves.size % 2 { corrected_clock(game, periods, turn) > 0 }
    }
}

pub spec fn is_final(game: Game) -> Bool {
  game.ending is some(ending) and ending.reason is not :timeout
}

pub spec fn is_affected(game: Game, periods: [Period]) -> Bool {
  any instant: Int {
    ran_excused(game, periods, :white, instant) or ran_excused(game, periods, :black, instant)
  }
}

// ## What makes a ruling true

pub spec fn Verdict.is_true(self, game: Game, periods: [Period]) -> Bool {
  is_forfeit = game.ending is some(ending) and ending.reason is :timeout
  loser: Side = if game.moves.size % 2 == 0 { :white } else { :black }
  match self {
    :play_continues => game.ending is none
    :reopened => was_wrongly_forfeited(game, periods)
    :clock_expired(turn) => is_forfeit and is_first_expiry(game, periods, turn)
    :loser_not_excused => is_forfeit
      and every instant: Int { not ran_excused(game, periods, loser, instant) }
    :already_credited => is_forfeit
      and (any instant: Int { ran_excused(game, periods, loser, instant) })
      and every instant: Int { not is_due(game, periods, loser, instant) }
    :result_stands(reason) => is_final(game) and game.ending?.reason == reason
  }
}

// This is the first of the loser's turns at whose end their corrected clock had no time left.
pub spec fn is_first_expiry(game: Game, periods: [Period], turn: Int) -> Bool {
  turn <= game.moves.size
    and turn % 2 == game.moves.size % 2
    and corrected_clock(game, periods, turn) <= 0
    and every earlier in 0..turn {
      if earlier % 2 == turn % 2 { corrected_clock(game, periods, earlier) > 0 }
    }
}

pub spec fn Account.is_true(self, game: Game, periods: [Period], side: Side) -> Bool {
  every instant: Int {
    @excused.has(instant) == ran_excused(game, periods, side, instant)
      and @due.has(instant) == is_due(game, periods, side, instant)
      and @charged.has(instant) == is_charged(game, periods, side, instant)
  }
}

pub spec fn Ruling.is_true(self, game: Game, periods: [Period]) -> Bool {
  @verdict.is_true(game, periods)
    and @white.is_true(game, periods, :white)
    and @black.is_true(game, periods, :black)
}

// ## Deciding

fn account_for(game: Game, periods: [Period], side: Side) -> Account {
  claim result.is_true(game, periods, side)

  running = game.running_time(side)
  credited = game.credited_time(side)
  excused = running.within(excused_time(periods, game.player(side)))
  Account {
    excused,
    due: excused.without(credited),
    charged: running.without(excused).without(credited),
  }
}

// A later bonus can't revive a clock, so every turn of the loser's is checked, and not just the
// last.
fn judge_forfeit(game: Game, periods: [Period]) -> Verdict {
  proved require game.ending is some(ending) and ending.reason is :timeout
  claim (result is :reopened) == was_wrongly_forfeited(game, periods)
  claim result is :reopened | :clock_expired(_) | :loser_not_excused | :already_credited
  claim result.is_true(game, periods)

  loser = side_in_turn(game.moves.size)
  account = account_for(game, periods, loser)
  for turn in 0..game.moves.size + 1 {
    invariant every earlier in 0..turn {
      if earlier % 2 == game.moves.size % 2 { corrected_clock(game, periods, earlier) > 0 }
    }

    if side_in_turn(turn) != loser { continue }
    left = game.time_left(loser, account.charged, turn)
    prove left == corrected_clock(game, periods, turn) by {
      count_same(
        range_list(game.started_at.micros(), game.turn_end(turn).micros()),
        instant => covers(account.charged.spans, instant),
        instant => is_charged(game, periods, loser, instant),
      )
    }

    if left <= 0 { return :clock_expired(turn) }
  }

  if account.excused.is_empty() { return :loser_not_excused }

  // With nothing due, this is the very clock that the server saw run out. The replay may find a
  // little left on it, since the server can keep finer time.
  if account.due.is_empty() { :already_credited } else { :reopened }
}

// Returns none if the game isn't affected.
pub fn decide(game: Game, periods: [Period]) -> Ruling? {
  claim (result is none) == not is_affected(game, periods)
  claim if result is some(ruling) { ruling.is_true(game, periods) }

  white = account_for(game, periods, :white)
  black = account_for(game, periods, :black)
  if white.excused.is_empty() and black.excused.is_empty() { return none }

  verdict: Verdict = match game.ending?.reason {
    none => :play_continues
    some(:timeout) => judge_forfeit(game, periods)
    some(reason) => :result_stands(reason)
  }

  Ruling { verdict, white, black }
}

// Returns what the server has to change, or none if there's nothing. A forfeit that stands still
// gets its credit, so that another run's periods can add to it.
pub fn Ruling.correction(self, id: Str) -> Correction? {
  if @verdict is :result_stands(_) { return none }
  if @white.due.is_empty() and @black.due.is_empty() { return none }
  Correction {
    id,
    white: @white.due.spans,
    black: @black.due.spans,
    reopens: @verdict is :reopened,
  }
}

// ## What a correction does

// It credits each player with all the time that's due and no other, lists no instant twice, and
// reopens the game exactly when the forfeit was wrong.
pub spec fn is_fair(correction: Correction, game: Game, periods: [Period]) -> Bool {
  not is_final(game)
    and are_apart(correction.white)
    and are_apart(correction.black)
    and (every instant: Int {
      covers(correction.white, instant) == is_due(game, periods, :white, instant)
        and covers(correction.black, instant) == is_due(game, periods, :black, instant)
    })
    and correction.reopens == was_wrongly_forfeited(game, periods)
}

pub spec fn is_owed_nothing(game: Game, periods: [Period]) -> Bool {
  is_final(game)
    or (not was_wrongly_forfeited(game, periods) and every instant: Int {
      not is_due(game, periods, :white, instant) and not is_due(game, periods, :black, instant)
    })
}

pub proof fn corrections_are_fair(game: Game, periods: [Period], id: Str) {
  claim match decide(game, periods)?.correction(id) {
    some(correction) => is_fair(correction, game, periods)
    none => is_owed_nothing(game, periods)
  }
}

// No instant is given back if it's outside the game or still to come, if it was given back before,
// or to both players.
pub proof fn nobody_gains_time(
  game: Game,
  periods: [Period],
  correction: Correction,
  instant: Int,
) {
  require is_fair(correction, game, periods)
  claim if covers(correction.white, instant) or covers(correction.black, instant) {
    game.started_at.micros() <= instant < game.as_of.micros()
      and if game.ending is some(ending) { instant < ending.at.micros() }
  }

  claim not (covers(correction.white, instant) and covers(correction.black, instant))
  claim every earlier in game.corrections {
    not (covers(earlier.white, instant) and covers(correction.white, instant))
      and not (covers(earlier.black, instant) and covers(correction.black, instant))
  }
}

// Nobody's game is reopened only for their flag to fall again at once.
pub proof fn reopened_games_can_be_played(game: Game, periods: [Period], correction: Correction) {
  require is_fair(correction, game, periods) and correction.reopens
  claim corrected_clock(game, periods, game.moves.size) > 0
}
