import ./samples { ended_game, game_in_play, hour, hours, micros_per_hour }

test "the clocks take turns, and the last turn runs until the record was read" {
  game = game_in_play([2, 5, 9], now: 20)
  expect game.running_time(:white).spans == [hours(0, 2), hours(5, 9)]
  expect game.running_time(:black).spans == [hours(2, 5), hours(9, 20)]
}

test "no clock runs in a pause, or after the end" {
  game = Game { ..ended_game([4], :resignation, at: 10), pauses: [hours(8, 30), hours(3, 6)] }
  expect game.running_time(:white).spans == [hours(0, 3)]
  expect game.running_time(:black).spans == [hours(6, 8)]
}

test "a conditional move, which is made at once, takes no time" {
  game = game_in_play([2, 2, 7], now: 7)
  expect game.running_time(:white).spans == [hours(0, 7)]
  expect game.running_time(:black).is_empty()
}

test "a bonus comes after the move that earns it" {
  game = game_in_play([2, 5, 9], now: 20)
  expect game.time_left(:white, game.running_time(:white), 2) == 42 * micros_per_hour
  expect game.time_left(:white, game.running_time(:white), 3) == 66 * micros_per_hour
  expect game.time_left(:black, game.running_time(:black), 3) == 34 * micros_per_hour
}

test "the longest time control doesn't overflow" {
  longest = TimeControl {
    initial_seconds: 4_294_967_295,
    bonus_seconds: 4_294_967_295,
    bonus_moves: 1,
  }

  expect longest.allowance(9_999) == i128(4_294_967_295) * 10_000_000_000
}

const record = """
  \{"id": "1", "version": 1, "as_of": "2027-01-07T06:00:00Z", "white": "ann", "black": "bo",
   "control": \{"initial_seconds": 172800, "bonus_seconds": 86400, "bonus_moves": 2},
   "started_at": "2027-01-01T00:00:00Z",
   "moves": ["2027-01-01T01:00:00Z", "2027-01-01T03:00:00+01:00"],
   "pauses": [], "corrections": [],
   "ending": \{"reason": "timeout", "at": "2027-01-03T02:00:00Z"}}
  """

test "the server's record is read" {
  expect json.decode<Game>(record) == ended_game([1, 2], :timeout, at: 50)
}

test "a record that can't be replayed is refused" {
  (part, damaged) = each(
    ("01T01:00", "01T02:30"),  // The moves are out of order.
    ("01T00:00", "01T01:30"),  // A move comes before the start.
    ("03T02:00", "01T01:30"),  // A move comes after the end.
    ("07T06:00", "02T00:00"),  // The game ends in the future.
    (`"corrections": [],`, ""),
    (`"bonus_moves": 2`, `"bonus_moves": 0`),
    ("timeout", "time_out"),
  )
  expect json.try_decode<Game>(record.replace(part, damaged)) is none
}

test "a credit is written to the microsecond" {
  span = Span { start: hour(0) + 1us, end: hour(1) + 999us }
  expect json.decode<Span>(json.encode(span)) == span
}
