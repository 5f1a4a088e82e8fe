import ./samples { game_in_play, hour, hours }

fn test_server() -> GameServer {
  GameServer { api: web.Client { site: web.site("https://chess.example") } }
}

fn a_correction() -> Correction {
  Correction { id: "a", white: [hours(3, 9)], black: [], reopens: false }
}

fn reply_to_correction(status: u16) -> Reply {
  with Http = web.FakeHttp { replies: [web.reply(status)] } {
    test_server().correct(game_in_play([], now: 20), a_correction())
  }
}

test "a page is asked for by its window and cursor" {
  var http = web.FakeHttp { replies: [web.reply(200, `{"games": [], "next": null}`)] }
  with Http = edit http {
    expect test_server().page(hours(3, 9), "a&b") == Page { games: [], next: none }
  }

  expect http.sent[0].url
    == "https://chess.example/games?from=2027-01-01T03%3A00%3A00.000Z&to=2027-01-01T09%3A00%3A00.000Z&cursor=a%26b"
}

test "the window is asked for to the microsecond" {
  var http = web.FakeHttp { replies: [web.reply(200, `{"games": [], "next": null}`)] }
  with Http = edit http {
    _ = test_server().page(Span { start: hour(3) + 1us, end: hour(9) + 999us }, none)
  }

  expect http.sent[0].url
    == "https://chess.example/games?from=2027-01-01T03%3A00%3A00.000001Z&to=2027-01-01T09%3A00%3A00.000999Z"
}

test "neither a page nor a record may come from a cache" {
  page = web.reply(200, `{"games": [], "next": null}`)
  record = web.reply(200, json.encode(game_in_play([], now: 20)))
  var http = web.FakeHttp { replies: [page, record] }
  with Http = edit http {
    _ = test_server().page(hours(3, 9), none)
    _ = test_server().game("1")
  }

  expect http.sent.count(request => request.header("cache-control") == "no-cache") == 2
}

test "the record of another game is refused" {
  record = json.encode(game_in_play([], now: 20))
  with Http = web.FakeHttp { replies: [web.reply(200, record), web.reply(200, record)] } {
    expect test_server().game("1") == game_in_play([], now: 20)
    expect test_server().game("2") fails error.Error { status: 502, .. }
  }
}

test "a record is refused if any of its fields is missing" {
  field = each(
    "id",
    "version",
    "as_of",
    "white",
    "black",
    "control",
    "started_at",
    "moves",
    "pauses",
    "corrections",
    "ending",
  )
  record = json.encode(game_in_play([], now: 20)).replace("\"{field}\":", `"ignored":`)
  with Http = web.FakeHttp { replies: [web.reply(200, record)] } {
    expect test_server().game("1") fails error.Error { .. }
  }
}

test "a page is refused if any of its fields is missing" {
  field = each("games", "id", "white", "black", "next")
  page = `{"games": [{"id": "1", "white": "ann", "black": "bo"}], "next": null}`.replace(
    "\"{field}\":",
    `"ignored":`,
  )
  with Http = web.FakeHttp { replies: [web.reply(200, page)] } {
    expect test_server().page(hours(3, 9), none) fails error.Error { .. }
  }
}

test "a correction names the version that it was worked out for" {
  var http = web.FakeHttp { replies: [web.reply(201)] }
  with Http = edit http {
    expect test_server().correct(game_in_play([], now: 20), a_correction()) is :applied
  }

  expect http.sent[0].url == "https://chess.example/games/1/corrections"
  credit = `{"start":"2027-01-01T03:00:00.000Z","end":"2027-01-01T09:00:00.000Z"}`
  expect http.sent[0].body.utf8()
    == `{"version":1,"correction":{"id":"a","white":[` + credit + `],"black":[],"reopens":false}}`
}

test "only a clear answer counts as applied or refused" {
  expect reply_to_correction(409) is :game_changed
  expect reply_to_correction(403) is :refused(_)
  expect reply_to_correction(each(200, 202, 204, 303, 500, 504)) is :unknown(_)
}

test "a busy server is asked again only if it can't have applied the correction" {
  (status, reply) = each((429, Reply.applied), (503, Reply.unknown("the server answered 503")))
  busy = web.reply(u16(status), headers: [("retry-after", "1")])
  server = GameServer { api: web.Client { ..test_server().api, retry: web.Retry {} } }
  with Http = web.FakeHttp { replies: [busy, web.reply(201)] } {
    expect server.correct(game_in_play([], now: 20), a_correction()) == reply
  }
}
