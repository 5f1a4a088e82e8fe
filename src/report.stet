// Words a ruling for the arbiter.
import printf
import ./figures { Figures }
import ./games { Game, Micros, Reason, Side, side_in_turn }
import ./rulings { Ruling }

table result_name(reason: Reason) -> Str {
  :timeout     => "forfeit"
  :resignation => "resignation"
  :agreed_draw => "agreed draw"
  :checkmate   => "checkmate"
  :stalemate   => "stalemate"
  :other       => "result"
}

// `game` is the record that the ruling was made on, before its correction.
pub fn ruling_text(game: Game, ruling: Ruling, is_dry_run: Bool) -> Text {
  // A player's line is worded from that player's figures.
  claim before account_text(player, side, figures, is_worded_as_due) {
    player == (if side is :white { game.white } else { game.black })
      and figures == Figures.of(game, ruling, side)
      and is_worded_as_due == is_dry_run
  }

  // A final result gets no correction, so its ruling mustn't show a credit.
  claim if ruling.verdict is :result_stands(_) { account_text never called }

  var lines: List<Text> = [
    "Game {game.id}, {game.white} v {game.black}: {verdict_text(game, ruling, is_dry_run)}.",
  ]
  if ruling.verdict is not :result_stands(_) {
    lines.push(account_text(game.white, :white, Figures.of(game, ruling, :white), is_dry_run))
    lines.push(account_text(game.black, :black, Figures.of(game, ruling, :black), is_dry_run))
  }

  // The names come from the server, and mustn't be able to forge a line.
  lines.map(line => printf.replace_control_chars(line) + "\n").join("")
}

fn verdict_text(game: Game, ruling: Ruling, is_dry_run: Bool) -> Text {
  mover = game.player(side_in_turn(game.moves.size))
  match ruling.verdict {
    // A run that was interrupted may have reopened the game without saying so.
    :play_continues if game.corrections.any(correction => correction.reopens) => {
      "play continues, having been reopened earlier"
    }
    :play_continues => "play continues"
    :reopened => {
      action = if is_dry_run { "would be reopened" } else { "reopened" }
      "{action}, since {mover}'s corrected clock had not expired"
    }
    :clock_expired(turn) => {
      "the forfeit stands, since {mover}'s corrected clock still expired on move {turn / 2 + 1}"
    }
    :loser_not_excused =>
      "the forfeit stands, since {mover}'s clock didn't run in an excused period"
    :already_credited => "the forfeit stands, since {mover}'s excused time was already credited"
    :result_stands(reason) => "the {result_name(reason)} stands"
  }
}

fn account_text(player: Str, side: Side, figures: Figures, is_dry_run: Bool) -> Text {
  Figures { credited, earlier, left } = figures
  var text = "  {player} ({side.title}): "
  text.add(if credited == 0 { "nothing" } else { amount_text(credited) })
  text.add(if is_dry_run { " due" } else { " credited" })
  if earlier > 0 { text.add(" ({amount_text(earlier)} was credited earlier)") }
  text.add(if left < 0 { ", {amount_text(-left)} over" } else { ", {amount_text(left)} left" })
  text
}

// Nothing is rounded, so that a game reopened by half a second doesn't show an empty clock.
fn amount_text(micros: Micros) -> Text {
  require micros >= 0

  minutes = micros / 60_000_000
  var parts = List<Text>()
  for (count, unit) in [(minutes / 1440, "d"), (minutes / 60 % 24, "h"), (minutes % 60, "m")] {
    if count > 0 { parts.push("{count}{unit}") }
  }

  rest = Int(micros % 60_000_000)
  if rest > 0 or parts.is_empty() {
    parts.push("{Seconds.units(rest).text().without_trailing_zeros()}s")
  }

  parts.join(" ")
}

type Seconds = Decimal(6)
