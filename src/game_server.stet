// The calls to the game server, which API.md describes.
import error
import json { Json }
import web
import ./games { Correction, Game }
import ./spans { Span }

pub type GameServer { api: web.Client }

// The client repeats a read that fails, but a write only if it's known not to have happened.
pub fn from_env() -> GameServer {
  api = web.from_env(url: "CHESS_SERVER_URL", bearer: "CHESS_SERVER_TOKEN")
  GameServer { api: web.Client { ..api, retry: web.Retry {} } }
}

// A cached record would hide the time that has passed since, and any later move. A cached list
// would hide the games that have begun since. A body needs no length, since a JSON object that was
// cut off doesn't parse.
const fresh_read = web.Request {
  headers: [("cache-control", "no-cache")],
  decompress: true,
  allow_close_delimited: true,
}

pub data Listing { id: Text, white: Text, black: Text }
pub data Page { games: List<Listing>, next: Text? }
pub Page is Json { writes_null = true }

// An optional field reads as none whether it's null or missing. But a null `next` ends the list,
// and a null `ending` lets a game be credited, so each reply is also read as one of these, which
// require the field.
data HasNext is Json { next: json.RawJson }
data HasEnding is Json { ending: json.RawJson }

// Lists the games that were in play during `window`. The first page has no cursor.
pub fn GameServer.page(self, window: Span, cursor: Text?) -> Page {
  claim if succeeds {
    last web.Response.parse_json<Page> returned page and page == result
  }

  response = match cursor {
    none => @api.request("/games?from={window.start}&to={window.end}", fresh_read)
    some(next) =>
      @api.request("/games?from={window.start}&to={window.end}&cursor={next}", fresh_read)
  }

  _ = response.parse_json<HasNext>()
  response.parse_json<Page>()
}

pub fn GameServer.game(self, id: Str) -> Game {
  claim if succeeds { result.id == id }
  claim if succeeds {
    last web.Response.parse_json<Game> returned record and record == result
  }

  response = @api.request("/games/{id}", fresh_read)
  _ = response.parse_json<HasEnding>()
  game = response.parse_json<Game>()
  if game.id != id {
    fail error.new(502, "the server sent the record of another game")
  }

  game
}

data Submission { version: Int, correction: Correction }
Submission is Json

pub type Reply =
  | applied
  | game_changed
  | refused(Text)
  | unknown(Text)  // It may have been applied, or may be yet.

// The server applies the correction only if the game is still as it is in `game`.
pub fn GameServer.correct(self, game: Game, correction: Correction) -> Reply {
  // It sends this correction, with the version of the record that it was worked out from.
  claim before web.Client.send(_, _, call) {
    call.method == "POST"
      and call.body is :json(body)
      and json.spells(body, Submission { version: game.version, correction })
  }

  // Its one call is all that can have changed anything, so the reply is true of the game.
  claim web.Client.send.calls.size == 1
  claim never uses network except [web.Client.send]
  claim last web.Client.send returned sent and match result {
    :applied => sent.status() == 201
    :game_changed => sent.status() == 409
    :refused(_) => sent is :not_sent(_) | :invalid(_) or sent.status() is some(400..=499)
    :unknown(_) => sent.status() != 201
  }

  body = json.encode(Submission { version: game.version, correction })
  request = web.Request { method: "POST", body: :json(body), allow_close_delimited: true }
  sent = @api.send("/games/{game.id}/corrections", request)

  // Any other 2xx may be a gateway's sign-in page, and even a 503 may follow an applied correction.
  match sent.status() {
    some(201) => :applied
    some(409) if sent.shows_not_done() => :game_changed
    some(400..=499) if sent.shows_not_done() => :refused(answer_text(sent))
    none if sent is :not_sent(_) | :invalid(_) => :refused(answer_text(sent))
    else => :unknown(answer_text(sent))
  }
}

fn answer_text(sent: web.SendResult) -> Text {
  if sent.status() is some(status) { "the server answered {status}" } else { sent.describe() }
}
