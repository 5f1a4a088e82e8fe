// The calls to the game server, which API.md describes.
import error
import json { Json }
import web
import ./games { Correction, Game }
import ./spans { Span }

pub type GameServer { api: web.Client }

// The client repeats a read that fails, but a write only if it's known not to have happened.
pub fn from_env() -> GameServer {
  api = web.from_env(url: "CHESS_SERVER_URL", bearer: "CHESS_SERVER_TOKEN")
  GameServer { api: web.Client { ..api, retry: web.Retry {} } }
}

pub data Listing { id: Text, white: Text, black: Text }
pub data Page { games: List<Listing>, next: Text? }
pub Page is Json

// Lists the games that were in play during `window`. The first page has no cursor.
pub fn GameServer.page(self, window: Span, cursor: Text?) -> Page {
  match cursor {
    none => @api.get_json<Page>("/games?from={window.start}&to={window.end}")
    some(next) => @api.get_json<Page>("/games?from={window.start}&to={window.end}&cursor={next}")
  }
}

pub fn GameServer.game(self, id: Str) -> Game {
  claim if succeeds { result.id == id }

  // A cached record would hide the time that has passed since, and any later move.
  call = web.Request { headers: [("cache-control", "no-cache")] }
  game = @api.request("/games/{id}", call).parse_json<Game>()
  if game.id != id {
    fail error.new(502, "the server sent the record of another game")
  }

  game
}

data Submission { version: Int, correction: Correction }
Submission is Json

pub type Reply =
  | applied
  | game_changed
  | refused(Text)
  | unknown(Text)  // It may have been applied, or may be yet.

// The server applies the correction only if the game is still as it is in `game`.
pub fn GameServer.correct(self, game: Game, correction: Correction) -> Reply {
  body = json.encode(Submission { version: game.version, correction })
  call = web.Request { method: "POST", body: :json(body) }
  response = @api.request("/games/{game.id}/corrections", call) catch e {
    if not e.had_no_effect() { return :unknown(e.operator_message()) }
    return if e.code == "409" { :game_changed } else { :refused(e.operator_message()) }
  }

  // 202 only says that the server means to try.
  if response.status == 202 { :unknown("the server only queued it") } else { :applied }
}
