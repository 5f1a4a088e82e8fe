// Follows a game from one run to the next. These are all proofs, and nothing here is built.
//
// `continues` and `is_applied` say what's assumed of the server, and have to agree with API.md.
import ./games { Correction, Game, Side }
import ./periods { Period }
import ./rulings { is_charged, is_due, is_fair, is_owed_nothing, ran_excused }
import ./spans { covers }

// `later` is a later record of the same game. Any moves, pauses, endings and corrections may have
// been added, but the past hasn't been rewritten.
pub spec fn continues(earlier: Game, later: Game) -> Bool {
  later.white == earlier.white
    and later.black == earlier.black
    and later.control == earlier.control
    and later.started_at == earlier.started_at
    and later.end() >= earlier.end()
    and later.moves.starts_with(earlier.moves)
    and (every move in later.moves[earlier.moves.size..] { move >= earlier.end() })
    and later.corrections.starts_with(earlier.corrections)
    and every instant: Int {
      instant >= earlier.end().micros()
        or covers(later.pauses, instant) == covers(earlier.pauses, instant)
    }
}

// `corrected` is the record just as the server applies `correction`. It checks the version, so all
// that has happened since `game` was read is that time has passed.
pub spec fn is_applied(game: Game, correction: Correction, corrected: Game) -> Bool {
  continues(game, corrected)
    and corrected.moves == game.moves
    and corrected.corrections == game.corrections + [correction]
    and if correction.reopens {
      corrected.ending is none and every instant in game.end().micros()..corrected.as_of.micros() {
        covers(corrected.pauses, instant)
      }
    } else {
      corrected.ending == game.ending
    }
}

proof fn clocks_ran_the_same(earlier: Game, later: Game, instant: Int) {
  require continues(earlier, later), instant < earlier.end().micros()
  claim later.is_running(:white, instant) == earlier.is_running(:white, instant)
  claim later.is_running(:black, instant) == earlier.is_running(:black, instant)
}

// Whatever is played in between, and whatever periods a later run has, it gives back no instant
// that this one did, to either player.
pub proof fn no_run_repeats_a_credit(
  game: Game,
  periods: [Period],
  first: Correction,
  later: Game,
  later_periods: [Period],
  second: Correction,
  instant: Int,
) {
  require is_fair(first, game, periods)
  require continues(game, later), later.corrections.has(first)
  require is_fair(second, later, later_periods)
  claim if covers(first.white, instant) or covers(first.black, instant) {
    not covers(second.white, instant) and not covers(second.black, instant)
  }

  if instant < game.end().micros() { clocks_ran_the_same(game, later, instant) }
}

// Whatever is played in between, the same periods can later be owed only time that came after the
// record, as with leave that wasn't over.
pub proof fn the_past_stays_settled(
  game: Game,
  periods: [Period],
  correction: Correction,
  later: Game,
  side: Side,
  instant: Int,
) {
  require is_fair(correction, game, periods)
  require continues(game, later), later.corrections.has(correction)
  claim if is_due(later, periods, side, instant) { instant >= game.end().micros() }

  // An earlier instant that's due now was due then, so the correction covered it.
  if instant < game.end().micros() { clocks_ran_the_same(game, later, instant) }
}

// Whatever is played in between, and however the game ends, the same periods can later change it
// only if a clock has run in one of them since the record.
pub proof fn results_stay_settled(
  game: Game,
  periods: [Period],
  correction: Correction,
  later: Game,
) {
  require is_fair(correction, game, periods)
  require continues(game, later), later.corrections.has(correction)
  require every side: Side {
    every instant: Int {
      if ran_excused(later, periods, side, instant) { instant < game.end().micros() }
    }
  }

  claim is_owed_nothing(later, periods)

  prove every side: Side {
    every instant: Int { not is_due(later, periods, side, instant) }
  } by {
    the_past_stays_settled(game, periods, correction, later, side, instant)
  }
}

// A correction leaves the same time counting against each player as the ruling did.
pub proof fn charges_are_kept(
  game: Game,
  periods: [Period],
  correction: Correction,
  corrected: Game,
  instant: Int,
) {
  require is_fair(correction, game, periods), is_applied(game, correction, corrected)
  require game.ending is not none or instant < game.end().micros()
  claim every side: Side {
    is_charged(corrected, periods, side, instant) == is_charged(game, periods, side, instant)
  }
}

// Once a correction is applied, the same periods are owed no more credit and no reopening, unless
// the game is in play and one of them wasn't over.
pub proof fn nothing_more_is_owed(
  game: Game,
  periods: [Period],
  correction: Correction,
  corrected: Game,
) {
  require is_fair(correction, game, periods), is_applied(game, correction, corrected)
  require game.ending is not none or every period in periods { period.span.end <= game.as_of }
  claim is_owed_nothing(corrected, periods)
}
