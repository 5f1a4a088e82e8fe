// Settles one game on the server, while its players may be moving.
import backoff { Backoff }
import uuid
import ./game_server { GameServer }
import ./games { Game }
import ./periods { Period }
import ./rulings { Ruling, decide, is_affected, is_fair, is_owed_nothing }

const max_attempts = 6

// `game` is the record that it was settled on. There's no ruling if it isn't affected.
pub data Settled { game: Game, ruling: Ruling? }

// `is_in_doubt` means that a correction was sent, and the server may have applied it.
pub data Unsettled { reason: Text, is_in_doubt: Bool }

// A correction for this record was sent, and the server either answered that it was applied, or
// showed it in a record.
spec fn was_corrected(game: Game) -> Bool {
  any GameServer.correct(_, sent_for, correction) returned reply {
    sent_for == game and (reply is :applied or is_on_record(correction.id))
  }
}

spec fn is_on_record(correction_id: Str) -> Bool {
  any GameServer.game returned record {
    any applied in record.corrections { applied.id == correction_id }
  }
}

// Every correction so far was turned down.
spec fn is_unchanged() -> Bool {
  every GameServer.correct returned reply { reply is :game_changed | :refused(_) }
}

// The server refuses a correction if the game has changed since it was read, so each attempt starts
// again from a new record.
pub fn settle(server: GameServer, id: Str, periods: [Period], is_dry_run: Bool) -> Settled {
  claim before GameServer.correct(_, game, _) {
    last GameServer.game returned latest and latest == game
  }

  claim before GameServer.correct(_, game, correction) { is_fair(correction, game, periods) }
  claim if is_dry_run { GameServer.correct never called }

  // It succeeds only once what's owed has been applied, and the ruling is true of the game.
  claim if succeeds { result.game.id == id }
  claim if succeeds and result.ruling is some(ruling) { ruling.is_true(result.game, periods) }
  claim if succeeds and result.ruling is not none {
    was_corrected(result.game)
      or (last GameServer.game returned latest
        and latest == result.game
        and (is_dry_run or is_owed_nothing(latest, periods)))
  }

  claim if succeeds and result.ruling is none {
    last GameServer.game returned latest
      and latest == result.game
      and not is_affected(latest, periods)
  }

  // Whatever is owed is sent. It gives up only if it can't read the game, or has tried to correct
  // it.
  claim is_dry_run
    or GameServer.correct called
    or every GameServer.game returned game { is_owed_nothing(game, periods) }

  claim if fails { GameServer.game failed _ or GameServer.correct called }
  claim if fails { GameServer.correct never returned :applied }
  claim if fails Unsettled(unsettled) { unsettled.is_in_doubt == not is_unchanged() }

  var unconfirmed = Map<Text, Settled>()  // by the id of the correction
  var delays = Backoff.new(max_attempts: max_attempts)
  var last_failure: Text? = none  // set once the attempts have run out
  loop {
    invariant every correction_id, settled in unconfirmed {
      settled.game.id == id
        and settled.ruling is some(ruling)
        and ruling.is_true(settled.game, periods)
        and any GameServer.correct(_, game, correction) returned _ {
          game == settled.game and correction.id == correction_id
        }
    }

    invariant GameServer.correct called or (GameServer.game never called and last_failure is none)

    is_in_doubt = not unconfirmed.is_empty()
    game = server.game(id) catch e { fail Unsettled { reason: e.operator_message(), is_in_doubt } }

    // A correction whose reply was lost shows up in the record, and its ruling is the one to
    // report.
    for applied in game.corrections {
      if unconfirmed.get(applied.id) is some(settled) { return settled }
    }

    ruling = decide(game, periods) else return Settled { game, ruling: none }
    correction_id = "{uuid.v4(Random.bytes(16))}"
    proof rulings.corrections_are_fair(game, periods, correction_id)
    correction = ruling.correction(correction_id) else return Settled { game, ruling }
    if is_dry_run { return Settled { game, ruling } }
    if last_failure is some(reason) { fail Unsettled { reason, is_in_doubt } }

    failure: Text = match server.correct(game, correction) {
      :applied => return Settled { game, ruling }
      :refused(reason) => fail Unsettled { reason, is_in_doubt }
      :game_changed => "the game kept changing"
      :unknown(reason) => {
        unconfirmed[correction_id] = Settled { game, ruling }
        reason
      }
    }

    if not delays.wait() { last_failure = failure }
  }
}
