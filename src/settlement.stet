// Settles one game on the server, while its players may be moving.
import backoff { Backoff }
import uuid
import ./game_server { GameServer }
import ./games { Game }
import ./periods { Period }
import ./rulings { Ruling, decide, is_fair }

const max_attempts = 6

// `game` is the record that the ruling was made on.
pub data Settled { game: Game, ruling: Ruling }

// `is_in_doubt` means that a correction was sent, and the server may have applied it.
pub data Unsettled { reason: Text, is_in_doubt: Bool }

// Returns none if the game isn't affected. The server refuses a correction if the game has changed
// since it was read, so each attempt starts again from a new record.
pub fn settle(server: GameServer, id: Str, periods: [Period], is_dry_run: Bool) -> Settled? {
  claim before GameServer.correct(_, game, _) {
    last GameServer.game returned latest and latest == game
  }

  claim before GameServer.correct(_, game, correction) { is_fair(correction, game, periods) }
  claim if is_dry_run { GameServer.correct never called }

  var unconfirmed = Map<Text, Settled>()  // by the id of the correction
  var delays = Backoff.new(max_attempts: max_attempts)
  var last_failure: Text? = none  // set once the attempts have run out
  loop {
    is_in_doubt = not unconfirmed.is_empty()
    game = server.game(id) catch e { fail Unsettled { reason: e.operator_message(), is_in_doubt } }

    // A correction whose reply was lost shows up in the record, and its ruling is the one to
    // report.
    for applied in game.corrections {
      if unconfirmed.get(applied.id) is some(settled) { return settled }
    }

    ruling = try decide(game, periods)
    correction_id = "{uuid.v4(Random.bytes(16))}"
    correction = ruling.correction(correction_id) else return Settled { game, ruling }
    if is_dry_run { return Settled { game, ruling } }
    if last_failure is some(reason) { fail Unsettled { reason, is_in_doubt } }

    proof rulings.corrections_are_fair(game, periods, correction_id)
    failure: Text = match server.correct(game, correction) {
      :applied => return Settled { game, ruling }
      :refused(reason) => fail Unsettled { reason, is_in_doubt }
      :game_changed => "the game kept changing"
      :unknown(reason) => {
        unconfirmed[correction_id] = Settled { game, ruling }
        reason
      }
    }

    if not delays.wait() { last_failure = failure }
  }
}
