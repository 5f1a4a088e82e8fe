import ./games { Ending }
import ./samples { ended_game, game_in_play, hour, hours, leave, outage }
import ./ticking_clock { Excuse, Story, period_of, record_of, replay }

fn ruling_on(game: Game, periods: [Period]) -> Ruling {
  decide(game, periods) else panic("the game should be affected")
}

fn with_correction(game: Game, periods: [Period]) -> Game {
  correction = ruling_on(game, periods).correction("a") else panic("something should be due")
  Game { ..game, corrections: game.corrections + [correction] }
}

test "an outage is shared out by whose clock was running" {
  expect ruling_on(game_in_play([5], now: 20), [outage(3, 9)]).correction("a")
    == Correction { id: "a", white: [hours(3, 5)], black: [hours(5, 9)], reopens: false }
}

test "leave gives nothing to the opponent, or for the opponent's turn" {
  expect decide(game_in_play([5], now: 20), [leave("ann", 5, 15), leave("bo", 0, 5)]) is none
}

test "periods that overlap are credited once, in one run or in several" {
  game = game_in_play([], now: 20)
  expect ruling_on(game, [outage(3, 9), leave("ann", 5, 12)]).white.due.spans == [hours(3, 12)]

  credited = with_correction(game, [outage(3, 9)])
  expect ruling_on(credited, [outage(3, 9)]).correction("b") is none
  expect ruling_on(credited, [leave("ann", 5, 12)]).white.due.spans == [hours(9, 12)]
}

test "leave that isn't over is credited only as far as it has gone" {
  ruling = ruling_on(game_in_play([], now: 20), [leave("ann", 10, 60_000_000)])
  expect ruling.white.due.spans == [hours(10, 20)]
}

test "a forfeit is reopened if any time would have been left, and stands at exactly zero" {
  game = ended_game([], :timeout, at: 50)  // The server noticed the flag two hours late.
  expect ruling_on(game, [outage(3, 5)]).verdict == :clock_expired(0)

  just_over = Period { player: none, span: Span { start: hour(3), end: hour(5) + 1us } }
  expect ruling_on(game, [just_over]).verdict == :reopened
}

test "neither the winner's leave nor an outage after the flag reopens a game" {
  game = ended_game([5], :timeout, at: 53)
  expect ruling_on(game, [leave("ann", 0, 60)]).verdict == :clock_expired(1)
  expect decide(game, [outage(53, 60)]) is none
}

test "a forfeit that the periods had no part in stands, even if it came early" {
  expect ruling_on(ended_game([5], :timeout, at: 20), [outage(0, 5)]).verdict == :loser_not_excused
}

test "a forfeit that came after the credit stands, until the loser is due more" {
  credited = with_correction(game_in_play([5], now: 20), [leave("bo", 6, 9)])
  game = Game { ..ended_game([5], :timeout, at: 30), corrections: credited.corrections }
  expect ruling_on(game, [leave("bo", 6, 9)]).correction("b") is none
  expect ruling_on(game, [outage(3, 5), leave("bo", 6, 9)]).verdict == :already_credited
  expect ruling_on(game, [leave("bo", 6, 10)]).verdict == :reopened
}

test "a clock that ran out in an earlier turn isn't revived by a bonus" {
  game = ended_game([1, 2, 52, 53], :timeout, at: 74)  // Ann's second move was three hours late.
  expect ruling_on(game, [outage(60, 70)]).verdict == :clock_expired(2)
  expect ruling_on(game, [outage(10, 14)]).verdict == :reopened
}

test "two runs that are each too little reopen a game together" {
  game = ended_game([], :timeout, at: 51)
  expect ruling_on(game, [outage(3, 5)]).verdict == :clock_expired(0)
  expect ruling_on(game, [outage(7, 9)]).verdict == :clock_expired(0)
  expect ruling_on(with_correction(game, [outage(3, 5)]), [outage(7, 9)]).verdict == :reopened
}

test "a reopened game that's then fairly lost on time stays lost" {
  reopened = with_correction(ended_game([], :timeout, at: 48), [outage(3, 9)])
  lost = Game {
    ..reopened,
    pauses: [hours(48, 100)],
    ending: Ending { reason: :timeout, at: hour(106) },
  }

  ruling = ruling_on(lost, [outage(3, 9), outage(60, 70)])
  expect ruling.verdict == :clock_expired(0) and ruling.correction("b") is none
}

test "any other result stands, with no credit" {
  reason = each(Reason.resignation, :agreed_draw, :checkmate, :stalemate, :other)
  ruling = ruling_on(ended_game([], reason, at: 48), [outage(3, 9)])
  expect ruling.verdict == :result_stands(reason) and ruling.correction("a") is none
}

// ## Against a clock that ticks

test "however the periods are split between runs, the result matches a clock that ticks" (
  story: Story,
  runs: List<List<Excuse>>,
) {
  var game = record_of(story)
  for run in runs {
    ruling = decide(game, run.map(excuse => period_of(excuse))) else continue
    correction = ruling.correction("a") else continue
    game = Game { ..game, corrections: game.corrections + [correction] }
  }

  expected = replay(story, runs.flat_map(run => copy run))
  for side in Side.all {
    spans = game.corrections.flat_map(correction => copy correction.credit(side))
    expect spans.sum(span => (span.end - span.start).seconds())
      == expected.credits[Int(side)] * 3600
  }

  expect game.corrections.any(correction => correction.reopens)
    == (story.is_forfeit
      and expected.credits[expected.mover] > 0
      and expected.expired_on[expected.mover] is none)
}
