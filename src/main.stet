// restitute [--dry-run] PERIODS
//
// Gives players back the time that they lost in the excused periods, and prints a ruling for each
// game that's affected. CHESS_SERVER_URL and CHESS_SERVER_TOKEN say how to reach the game server.
import cli
import csv
import io
import system
import tasks
import web
import ./game_server { GameServer, Listing }
import ./periods { Period }
import ./report
import ./search { Scope }
import ./settlement
import ./spans { Span }

must only panic explicitly

// Nothing else can send a correction, so the claims of `settle` cover them all.
claim never uses GameServer.correct except [settlement.settle]

// Each game is settled with the periods in the file, and as a dry run if that was asked for.
claim before settlement.settle(_, _, excused, is_dry_run) {
  are_from_the_file(excused)
    and any cli.read<Options> returned options { is_dry_run == options.is_dry_run }
}

// The only request that changes anything is a correction, and a dry run makes none.
claim never uses network except [web.Client.request, GameServer.correct]
claim before web.Client.request(_, _, call) { call.method == "GET" }

claim before GameServer.correct {
  any cli.read<Options> returned options { not options.is_dry_run }
}

spec fn are_from_the_file(excused: [Period]) -> Bool {
  any cli.read<Options> returned options {
    any io.read_text(path) returned text {
      path == options.file.path() and any periods.parse(parsed_text) returned parsed {
        parsed_text == text and parsed == excused
      }
    }
  }
}

const games_at_once = 8

// Gives chess players back the time lost to outages or leave, and reopens the games that were
// wrongly forfeited. Set CHESS_SERVER_URL and CHESS_SERVER_TOKEN first.
data Options {
  file: cli.File,    // the excused periods, as CSV with the columns kind,player,start,end
  is_dry_run: Bool,  // print the rulings, and change nothing
}

Options is cli.Cli { file as "PERIODS", is_dry_run as "-n --dry-run" }

// The ways that a run can fail. Each one holds the message for the user.
type Failure = bad_input(Text) | incomplete(Text)

// What became of one game, in words for the arbiter.
type Outcome = unaffected | ruled(Text) | unsettled(Text)

fn warn(message: Str) { Log.line("restitute: {system.unquoted_line(message)}") }

fn read_periods(file: Path) -> List<Period> {
  text = io.read_text(file) catch e { fail Failure.bad_input("{e}") }
  periods.parse(text) catch e {
    fail Failure.bad_input(match e {
      periods.BadLine(bad) => "line {bad.line}: {bad.problem.message}"
      csv.ParseError(bad) => "line {bad.line}: {bad.kind.message()}"
    })
  }
}

fn outcome_of(server: GameServer, id: Str, excused: [Period], is_dry_run: Bool) -> Outcome {
  result = settlement.settle(server, id, excused, is_dry_run) catch unsettled {
    state = if unsettled.is_in_doubt {
      "may or may not have been corrected"
    } else {
      "wasn't changed"
    }

    return :unsettled("game {id} {state}: {unsettled.reason}")
  }

  settled = result else return :unaffected
  :ruled(report.ruling_text(settled.game, settled.ruling, is_dry_run))
}

// Passes on each page of the games that were in play during `window`. Play goes on meanwhile and
// can shift the pages, so a game that's listed again is left out.
fn for_each_page(server: GameServer, window: Span, handle: fn([Listing]) fails Failure) {
  var ids = Set<Text>(), cursors = Set<Text>()
  var cursor: Text? = none
  loop {
    page = server.page(window, cursor) catch e {
      fail Failure.incomplete("can't list all the games: {e.operator_message()}")
    }

    var listings = List<Listing>()
    for listing in page.games {
      if ids.add(listing.id) { listings.push(listing) }
    }

    handle(listings)
    next = page.next else return
    if not cursors.add(next) {
      fail Failure.incomplete("can't list all the games: the server's pages go in a circle")
    }

    cursor = next
  }
}

fn run(options: Options) {
  excused = read_periods(options.file.path())
  window = periods.extent(excused) else fail Failure.bad_input("the file has no periods")
  server = game_server.from_env() catch e { fail Failure.bad_input("{e}") }

  scope = Scope.of(excused)
  if window.end > Clock.now() {
    warn("only time that has passed is credited, so run this again after {window.end}")
  }

  var players = Set<Text>(), ruled = 0, unsettled = 0
  for_each_page(server, window, listings => {
    for game in listings { players.extend([game.white, game.black]) }
    candidates = listings.filter(game => scope.includes(game))
    outcomes = tasks.map(candidates, max_tasks: games_at_once, game => {
      outcome_of(server, game.id, excused, options.is_dry_run)
    })

    var output = ""
    for outcome in outcomes {
      match outcome {
        :unaffected => {}
        :ruled(text) => {
          output.add(text)
          ruled += 1
        }
        :unsettled(message) => {
          warn(message)
          unsettled += 1
        }
      }
    }

    io.write_stdout(output) catch e { fail Failure.incomplete("can't print the rulings: {e}") }
  })

  for player in scope.on_leave {
    if not players.has(player) {
      warn("the server listed no game of {player}'s, so check the name")
    }
  }

  if unsettled > 0 {
    fail Failure.incomplete("{unsettled.with_noun("game", "games")} couldn't be settled")
  }

  if ruled == 0 { warn("no game was affected") }
}

fn main() -> u8 {
  options = cli.read<Options>("restitute") catch e { return cli.report(e) }
  run(options) catch failure {
    match failure {
      :bad_input(message) => {
        warn(message)
        return 2
      }
      :incomplete(message) => {
        warn("{message}. It's safe to run this again.")
        return 1
      }
    }
  }

  0
}
