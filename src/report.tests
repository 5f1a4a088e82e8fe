import ./games { Correction }
import ./periods { Period }
import ./samples { ended_game, game_in_play, hours, leave, outage }

fn text_for(game: Game, periods: [Period], is_dry_run: Bool = false) -> Text {
  ruling = rulings.decide(game, periods) else panic("the game should be affected")
  ruling_text(game, ruling, is_dry_run)
}

test amount_text {
  0              => "0s"
  1              => "0.000001s"
  10_000_000     => "10s"
  60_500_000     => "1m 0.5s"
  86_400_000_000 => "1d"
  93_784_000_000 => "1d 2h 3m 4s"
}

test "a reopened game shows the clocks that it resumes with" {
  game = ended_game([5], :timeout, at: 53)
  expect text_for(game, [outage(3, 9)]) == """
    Game 1, ann v bo: reopened, since bo's corrected clock had not expired.
      ann (White): 2h credited, 1d 21h left
      bo (Black): 4h credited, 4h left

    """
  expect text_for(game, [outage(3, 9)], is_dry_run: true) == """
    Game 1, ann v bo: would be reopened, since bo's corrected clock had not expired.
      ann (White): 2h due, 1d 21h left
      bo (Black): 4h due, 4h left

    """
}

test "a forfeit that stands says why" {
  expect text_for(ended_game([5, 6, 7], :timeout, at: 60), [leave("bo", 10, 12)]) == """
    Game 1, ann v bo: the forfeit stands, since bo's corrected clock still expired on move 2.
      ann (White): nothing credited, 2d 18h left
      bo (Black): 2h credited, 4h over

    """
  expect text_for(ended_game([5], :timeout, at: 20), [outage(0, 5)])
    .contains("the forfeit stands, since bo's clock didn't run in an excused period.")

  earlier = Correction { id: "a", white: [], black: [hours(6, 9)], reopens: false }
  credited = Game { ..ended_game([5], :timeout, at: 20), corrections: [earlier] }
  expect text_for(credited, [outage(6, 9)])
    .contains("the forfeit stands, since bo's excused time was already credited.")
}

test "what an earlier run did is told apart" {
  earlier = Correction { id: "a", white: [hours(3, 9)], black: [], reopens: true }
  game = Game { ..game_in_play([], now: 61), pauses: [hours(48, 60)], corrections: [earlier] }
  expect text_for(game, [outage(3, 10)]) == """
    Game 1, ann v bo: play continues, having been reopened earlier.
      ann (White): 1h credited (6h was credited earlier), 6h left
      bo (Black): nothing credited, 2d left

    """
}

test "a result that stands is called by its name" {
  (reason, name) = each(
    (Reason.resignation, "resignation"),
    (Reason.agreed_draw, "agreed draw"),
    (Reason.checkmate, "checkmate"),
    (Reason.stalemate, "stalemate"),
    (Reason.other, "result"),
  )
  expect text_for(ended_game([], reason, at: 9), [outage(3, 9)])
    == "Game 1, ann v bo: the {name} stands.\n"
}

test "a result that stands takes one line, whatever is in a name" {
  game = Game { ..ended_game([], :agreed_draw, at: 9), black: "bo\nGame 2" }
  expect text_for(game, [outage(3, 9)])
    == "Game 1, ann v bo\u{fffd}Game 2: the agreed draw stands.\n"
}
