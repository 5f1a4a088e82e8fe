// A game server that follows API.md. It fails the test if it's asked to break one of the rules.
import json { Json }
import server/scenarios { FakeResponse, PeerRequest, Peers }
import ./game_server
import ./games { Correction, Ending, Game }
import ./spans { Span }

// Something that happens in a game just as a correction for it arrives.
pub type Event = move | resignation | flag_fall

// Stands in front of the server, and answers every correction with `reply`.
pub data Gateway { reply: FakeResponse, forwards: Bool }

pub shared data FakeServer {
  games: Map<Text, Game> = Map(),  // Each game has its own present, which is its `as_of`.
  events: List<Event> = [],
  repeats_listings: Bool = false,  // Each page ends with the game that begins the next.
  gateway: Gateway? = none,
}

data Submission is Json { version: Int, correction: Correction }

pub FakeServer is Peers {
  fn respond(edit self, request: PeerRequest) -> FakeResponse {
    if request.header("authorization") != "Bearer placeholder-token" {
      return FakeResponse { status: 401 }
    }

    match request.route {
      ["GET", "games"] => {
        first = request.query.get("cursor")?.to_int() else 0
        page_of(@games.values(), first, step: if @repeats_listings { 1 } else { 2 })
      }
      ["GET", "games", id] => {
        FakeResponse { body: json.encode(@games.get(id) else return FakeResponse { status: 404 }) }
      }
      ["POST", "games", id, "corrections"] => {
        submission = json.try_decode<Submission>(request.body) else panic("the body is malformed")
        edit game = @games.get(id) else return FakeResponse { status: 404 }
        if not @events.is_empty() { play(edit game, @events.remove(0)) }
        is_applied = submission.version == game.version and (@gateway?.forwards else true)
        if is_applied { apply(edit game, submission.correction) }
        @gateway?.reply else FakeResponse { status: if is_applied { 201 } else { 409 } }
      }
      else => FakeResponse { status: 404 }
    }
  }
}

fn page_of(games: [Game], first: Int, step: Int) -> FakeResponse {
  listings = games[first..].first_items(2).map(game => {
    game_server.Listing { id: game.id, white: game.white, black: game.black }
  })

  next: Text? = if first + 2 < games.size { "{first + step}" } else { none }
  FakeResponse { body: json.encode(game_server.Page { games: listings, next }) }
}

// An event comes an hour after whatever came before it.
fn play(edit game: Game, event: Event) {
  if game.ending is not none { return }
  game.as_of += 1h
  game.version += 1
  match event {
    :move => game.moves.push(game.as_of)
    :resignation => game.ending = Ending { reason: :resignation, at: game.as_of }
    :flag_fall => game.ending = Ending { reason: :timeout, at: game.as_of }
  }
}

fn overlap(a: [Span], b: [Span]) -> Bool {
  a.any(one => b.any(other => one.start < other.end and other.start < one.end))
}

fn apply(edit game: Game, correction: Correction) {
  expect game.ending is none or game.ending?.reason == :timeout
  for earlier in game.corrections {
    expect not overlap(earlier.white + earlier.black, correction.white + correction.black)
  }

  game.corrections.push(correction)
  game.version += 1
  if correction.reopens {
    ending = game.ending else panic("a game in play can't be reopened")
    game.pauses.push(Span { start: ending.at, end: game.as_of })
    game.ending = none
  }
}
