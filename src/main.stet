// restitute [--dry-run] PERIODS
//
// Gives players back the time that they lost in the excused periods, and prints a ruling for each
// game that's affected. CHESS_SERVER_URL and CHESS_SERVER_TOKEN say how to reach the game server.
import cli
import csv
import io
import system
import tasks
import web
import ./game_server { GameServer, Listing }
import ./periods { Period }
import ./report
import ./search { Scope, concerns }
import ./settlement
import ./spans { Span }

must only panic explicitly

// Nothing else can send a correction, so the claims of `settle` cover them all.
claim never uses GameServer.correct except [settlement.settle]

// Each game is settled with the periods in the file, and as a dry run if that was asked for.
claim before settlement.settle(_, _, excused, is_dry_run) {
  are_from_the_file(excused)
    and any cli.read<Options> returned options { is_dry_run == options.is_dry_run }
}

// The only request that changes anything is a correction, and a dry run makes none.
claim never uses network except [web.Client.request, GameServer.correct]
claim before web.Client.request(_, _, call) { call.method == "GET" }

claim before GameServer.correct {
  any cli.read<Options> returned options { not options.is_dry_run }
}

// The server is asked for the games that were in play at any time in the file's periods.
claim before settle_all(_, window, excused, _) {
  are_from_the_file(excused) and periods.extent(excused) == window
}

// All that's printed is the rulings of games that were settled.
claim never uses Stdout except [io.write_stdout, cli.read, cli.report]

claim before io.write_stdout(output) {
  any report.ruling_text returned text { output == text.bytes }
}

claim before report.ruling_text(game, ruling, is_worded_as_due) {
  any settlement.settle(_, _, _, is_dry_run) returned settled {
    game == settled.game and ruling == settled.ruling and is_worded_as_due == is_dry_run
  }
}

spec fn are_from_the_file(excused: [Period]) -> Bool {
  any cli.read<Options> returned options {
    any io.read_text(path) returned text {
      path == options.file.path() and any periods.parse(parsed_text) returned parsed {
        parsed_text == text and parsed == excused
      }
    }
  }
}

const games_at_once = 8

// Gives chess players back the time lost to outages or leave, and reopens the games that were
// wrongly forfeited. Set CHESS_SERVER_URL and CHESS_SERVER_TOKEN first.
data Options {
  file: cli.File,    // the excused periods, as CSV with the columns kind,player,start,end
  is_dry_run: Bool,  // print the rulings, and change nothing
}

Options is cli.Cli { file as "PERIODS", is_dry_run as "-n --dry-run" }

// The ways that a run can fail. Each one holds the message for the user.
type Failure = bad_input(Text) | incomplete(Text)

// What became of one game, in words for the arbiter. It's settled only as far as its record goes.
type Outcome = settled(as_of: Moment, ruling: Text?) | unsettled(Text)

// `settled_until` is the earliest of the run's start and the times of the settled records.
data Tally { settled_until: Moment, ruled: Size = 0, unsettled: Size = 0 }

fn warn(message: Str) { Log.line("restitute: {system.unquoted_line(message)}") }

fn read_periods(file: Path) -> List<Period> {
  text = io.read_text(file) catch e { fail Failure.bad_input("{e}") }
  periods.parse(text) catch e {
    fail Failure.bad_input(match e {
      periods.BadLine(bad) => "line {bad.line}: {bad.problem.message}"
      csv.ParseError(bad) => "line {bad.line}: {bad.kind.message()}"
    })
  }
}

fn outcome_of(server: GameServer, id: Str, excused: [Period], is_dry_run: Bool) -> Outcome {
  claim settlement.settle(id: id) called
  claim (result is :unsettled(_)) == (settlement.settle failed _)

  settled = settlement.settle(server, id, excused, is_dry_run) catch unsettled {
    state = if unsettled.is_in_doubt {
      "may or may not have been corrected"
    } else {
      "wasn't changed"
    }

    return :unsettled("game {id} {state}: {unsettled.reason}")
  }

  ruling = settled.ruling else return :settled(settled.game.as_of, none)
  :settled(settled.game.as_of, report.ruling_text(settled.game, ruling, is_dry_run))
}

fn settle_each(
  server: GameServer,
  listings: [Listing],
  excused: [Period],
  is_dry_run: Bool,
) -> List<Outcome> {
  claim every listing in listings { settlement.settle(id: listing.id) called }
  claim settlement.settle never failed or any outcome in result { outcome is :unsettled(_) }
  claim every settlement.settle(_, _, _, as_dry_run) returned settled {
    if settled.ruling is some(ruling) {
      any outcome in result {
        outcome is :settled(_, some(text))
          and text == report.ruling_text(settled.game, ruling, as_dry_run)
      }
    }
  }

  tasks.map(listings, max_tasks: games_at_once, game => {
    outcome_of(server, game.id, excused, is_dry_run)
  })
}

// Settles these games, prints their rulings, and names those that couldn't be settled.
fn settle_page(
  server: GameServer,
  listings: [Listing],
  excused: [Period],
  is_dry_run: Bool,
  edit tally: Tally,
) {
  claim every listing in listings { settlement.settle(id: listing.id) called }
  claim if tally.unsettled == 0 { old tally.unsettled == 0 and settlement.settle never failed }
  claim if succeeds { no_ruling_was_lost() }

  outcomes = settle_each(server, listings, excused, is_dry_run)
  for at, outcome in outcomes {
    invariant if tally.unsettled == 0 {
      old tally.unsettled == 0 and every done in outcomes[..at] { done is not :unsettled(_) }
    }

    match outcome {
      :settled(as_of, ruling) => {
        tally.settled_until = min(tally.settled_until, as_of)
        if ruling is not none { tally.ruled += 1 }
      }
      :unsettled(message) => {
        warn(message)
        tally.unsettled += 1
      }
    }
  }

  print_rulings(outcomes)
}

fn print_rulings(outcomes: [Outcome]) {
  claim if succeeds {
    every outcome in outcomes {
      if outcome is :settled(_, some(text)) { was_printed(text) }
    }
  }

  for outcome in outcomes {
    :settled(_, some(text)) = outcome else continue
    io.write_stdout(text) catch e { fail Failure.incomplete("can't print the rulings: {e}") }
  }
}

spec fn was_printed(text: Str) -> Bool {
  any io.write_stdout(output) returned _ { output == text.bytes }
}

spec fn no_ruling_was_lost() -> Bool {
  not any settlement.settle(_, _, _, is_dry_run) returned settled {
    settled.ruling is some(ruling)
      and not was_printed(report.ruling_text(settled.game, ruling, is_dry_run))
  }
}

// `settle` was called for every listed game of a player who has an excused period.
spec fn none_was_skipped(excused: [Period]) -> Bool {
  not any GameServer.page returned page {
    any listing in page.games {
      concerns(excused, listing) and settlement.settle(id: listing.id) never called
    }
  }
}

// Goes through the games that were in play during `window`, a page at a time.
fn settle_all(server: GameServer, window: Span, excused: [Period], is_dry_run: Bool) {
  // It starts at the first page, and follows each to the next.
  claim before GameServer.page(_, asked_for, cursor) {
    asked_for == window
      and if cursor is none {
        GameServer.page never called
      } else {
        last GameServer.page returned page and page.next == cursor
      }
  }

  // It succeeds only once it has reached the last page, and settled and printed all that it found.
  claim if succeeds { last GameServer.page returned page and page.next is none }
  claim if succeeds { none_was_skipped(excused) }
  claim if succeeds { settlement.settle never failed and no_ruling_was_lost() }

  scope = Scope.of(excused)
  var players = Set<Text>(), ids = Set<Text>(), cursors = Set<Text>()
  var cursor: Text? = none
  var tally = Tally { settled_until: Clock.now() }
  loop {
    invariant every id in ids { settlement.settle(id: id) called }
    invariant none_was_skipped(excused) and no_ruling_was_lost()
    invariant tally.unsettled > 0 or settlement.settle never failed

    page = server.page(window, cursor) catch e {
      fail Failure.incomplete("can't list all the games: {e.operator_message()}")
    }

    for game in page.games { players.extend([game.white, game.black]) }
    candidates = scope.new_candidates(page.games, edit ids)
    settle_page(server, candidates, excused, is_dry_run, edit tally)

    next = page.next else break
    if not cursors.add(next) {
      fail Failure.incomplete("can't list all the games: the server's pages go in a circle")
    }

    cursor = next
  }

  for player in scope.on_leave {
    if not players.has(player) {
      warn("the server listed no game of {player}'s, so check the name")
    }
  }

  if tally.settled_until < window.end {
    warn("only time up to {tally.settled_until} was covered, so run this again after {window.end}")
  }

  if tally.unsettled > 0 {
    fail Failure.incomplete("{tally.unsettled.with_noun("game", "games")} couldn't be settled")
  }

  if tally.ruled == 0 { warn("no game was affected") }
}

fn run(options: Options) {
  excused = read_periods(options.file.path())
  window = periods.extent(excused) else fail Failure.bad_input("the file has no periods")
  server = game_server.from_env() catch e { fail Failure.bad_input("{e}") }
  settle_all(server, window, excused, options.is_dry_run)
}

fn main() -> u8 {
  // `cli.report` chooses the exit code for a command line that isn't accepted.
  claim cli.read<Options> failed _ or (result == 0) == (settle_all returned _)
  claim if result == 2 { GameServer.correct never called }

  options = cli.read<Options>("restitute") catch e { return cli.report(e) }
  run(options) catch failure {
    match failure {
      :bad_input(message) => {
        warn(message)
        return 2
      }
      :incomplete(message) => {
        warn("{message}. It's safe to run this again.")
        return 1
      }
    }
  }

  0
}
