// These tests run the real main against a fake game server, on a simulated network.
import json
import server/scenarios {
  Behavior, CommandResult, FakeResponse, Peers, checkpoint, peer_address, run_command, set_peer,
  set_peer_behavior, start_command, wait, write_file,
}
import ./fake_server { FakeServer, Gateway }
import ./games { Game }
import ./samples { ended_game, game_in_play, hour, hours }
import ./ticking_clock { Excuse, Story, period_of, record_of, replay }

with scenarios
with Peers = FakeServer {}

// The outage is from hour 3 to hour 9, and Ann's leave from hour 7 to hour 12.
const outage_file = "kind,player,start,end\noutage,,2027-01-01T03:00:00Z,2027-01-01T09:00:00Z\n"
const leave_file = "kind,player,start,end\nleave,ann,2027-01-01T07:00:00Z,2027-01-01T12:00:00Z\n"

// The games get the ids 1, 2 and so on.
fn with_games(games: [Game], scene: fn()) {
  for i, game in games { Peers.games["{i + 1}"] = Game { ..game, id: "{i + 1}" } }
  settings: [Str] = [
    "CHESS_SERVER_URL={peer_address("chess")}",
    "CHESS_SERVER_TOKEN=placeholder-token",
  ]
  files: [(Str, [u8])] = [("outage.csv", outage_file), ("leave.csv", leave_file)]
  scenarios.run(main, autostart: false, settings: settings, files: files, scene)
}

fn stored(id: Str) -> Game { Peers.games.get(id) else panic("the server has that game") }

fn one_of_each() -> List<Game> {
  [
    game_in_play([5], now: 20),
    ended_game([], :timeout, at: 48),
    ended_game([1], :checkmate, at: 2),
    ended_game([], :timeout, at: 55),
    ended_game([], :resignation, at: 30),
  ]
}

test "each affected game gets a ruling, and only the unfair forfeit is reopened" {
  with_games(one_of_each(), () => {
    expect run_command("outage.csv") == CommandResult {
      stdout: """
        Game 1, ann v bo: play continues.
          ann (White): 2h credited, 1d 21h left
          bo (Black): 4h credited, 1d 13h left
        Game 2, ann v bo: reopened, since ann's corrected clock had not expired.
          ann (White): 6h credited, 6h left
          bo (Black): nothing credited, 2d left
        Game 4, ann v bo: the forfeit stands, since ann's corrected clock still expired on move 1.
          ann (White): 6h credited, 1h over
          bo (Black): nothing credited, 2d left
        Game 5, ann v bo: the resignation stands.

        """,
    }

    expect Peers.games.values().map(game => game.corrections.size) == [1, 1, 0, 1, 0]
    expect Peers.games.values().map(game => game.ending is none)
      == [true, true, false, false, false]
  })
}

test "a second run sends nothing, and later leave adds only what's new" {
  with_games(one_of_each(), () => {
    expect run_command("outage.csv").exit_code == 0
    since = checkpoint()
    expect run_command("outage.csv").stdout
      .contains("nothing credited (6h was credited earlier), 6h left")
    expect since.outgoing_calls("POST").is_empty()

    expect run_command("leave.csv").stdout.contains("Game 4, ann v bo: reopened")
    expect stored("4").corrections.map(correction => correction.white)
      == [[hours(3, 9)], [hours(9, 12)]]
  })
}

// Ann's 48 hours and her credit of 6 are used up to the nanosecond when her flag falls. The replay
// drops the nanoseconds, and so finds a microsecond left.
test "running again doesn't reopen a game that was fairly lost after its credit" {
  with_games([game_in_play([10, 11], now: 20)], () => {
    expect run_command("outage.csv").stdout.contains("ann (White): 6h credited")

    lost = Game { ..ended_game([10, 11], :timeout, at: 55), corrections: stored("1").corrections }
    body = json.encode(lost)
      .replace("01T10:00:00.000Z", "01T10:00:00.000000900Z")
      .replace("01T11:00:00.000Z", "01T11:00:00.000000100Z")
      .replace("03T07:00:00.000Z", "03T06:59:59.999999200Z")
    Peers.games["1"] = json.decode<Game>(body)

    run = run_command("outage.csv")
    expect run.exit_code == 0 and run.stdout.contains("0.000001s left")
    expect run.stdout.starts_with("Game 1, ann v bo: the forfeit stands")
    expect stored("1").ending is not none and stored("1").corrections.size == 1
  })
}

test "a dry run changes nothing" {
  with_games(one_of_each(), () => {
    since = checkpoint()
    expect run_command("--dry-run outage.csv").stdout
      .contains("Game 2, ann v bo: would be reopened")
    expect since.outgoing_calls("POST").is_empty()
  })
}

test "leave is looked for only in that player's games, with either color" {
  game = game_in_play([8], now: 20)
  with_games([Game { ..game, white: "cy" }, Game { ..game, white: "bo", black: "ann" }], () => {
    since = checkpoint()
    expect run_command("leave.csv").stdout.contains("ann (Black): 4h credited")
    expect since.outgoing_calls("GET /games/1").is_empty()
  })
}

test "the arbiter is told of a name that's in no game" {
  with_games(one_of_each(), () => {
    write_file("typo.csv", leave_file.replace("ann", "Ann"))
    expect run_command("typo.csv") == CommandResult {
      stderr: """
        restitute: the server listed no game of Ann's, so check the name
        restitute: no game was affected

        """,
    }
  })
}

test "the arbiter is told when to come back for leave that isn't over" {
  with_games([game_in_play([], now: 20)], () => {
    write_file("long.csv", leave_file.replace("2027-01-01T12", "2028-01-01T00"))
    run = run_command("long.csv")
    expect run.exit_code == 0 and run.stdout.contains("ann (White): 13h credited")
    expect run.stderr.contains("run this again after 2028-01-01T00:00:00")
  })
}

test "the arbiter is told to come back if a period is over here, but not on the server" {
  // The server's clock is partway through the outage, or hasn't reached it.
  with_games([game_in_play([], now: each(5, 2))], () => {
    expect Clock.now() > hours(3, 9).end
    run = run_command("outage.csv")
    expect run.exit_code == 0 and run.stderr.contains("run this again after 2027-01-01T09:00:00")
  })
}

test "a game that's listed twice gets one ruling" {
  with_games(one_of_each(), () => {
    Peers.repeats_listings = true
    run = run_command("outage.csv")
    expect run.exit_code == 0 and run.stdout.count("Game ") == 4
  })
}

test "a mistake in the file stops the run before it calls the server" {
  with_games(one_of_each(), () => {
    (text, message) = each(
      (outage_file + "leave,,a,b\n", "line 3: leave has to name its player"),
      (outage_file + "leave,ann\n", "line 3: {csv.ErrorKind.wrong_cell_count.message()}"),
      ("kind,player,start,end\n", "the file has no periods"),
    )
    write_file("bad.csv", text)
    since = checkpoint()
    expect run_command("bad.csv")
      == CommandResult { exit_code: 2, stderr: "restitute: {message}\n" }
    expect run_command("").exit_code == 2
    expect run_command("missing.csv").exit_code == 2
    expect run_command("CHESS_SERVER_URL= outage.csv").exit_code == 2
    expect since.outgoing_calls("GET").is_empty()
  })
}

test "a list that's refused, or never ends, is a failure" {
  with_games(one_of_each(), () => {
    refused = run_command("CHESS_SERVER_TOKEN=wrong outage.csv")
    expect refused.exit_code == 1 and refused.stderr.contains("401")

    set_peer_behavior("chess", Behavior { body: `{"games": [], "next": "again"}` })
    endless = run_command("outage.csv")
    expect endless.exit_code == 1 and endless.stderr.contains("pages go in a circle")
  })
}

test "a page that doesn't say whether it's the last is a failure" {
  with_games(one_of_each(), () => {
    body = `{"games": [{"id": "1", "white": "ann", "black": "bo"}]}`
    set_peer_behavior("chess", Behavior { body })
    run = run_command("outage.csv")
    expect run.exit_code == 1 and run.stderr.contains("can't list all the games")
    expect run.stderr.contains("next")
  })
}

test "a record that doesn't say whether the game has ended gets no credit" {
  with_games([ended_game([], :resignation, at: 30)], () => {
    body = json.encode(stored("1")).replace(`"ending"`, `"result"`)
    set_peer_behavior("chess", Behavior { path: "/games/1", body })
    since = checkpoint()
    run = run_command("outage.csv")
    expect run.exit_code == 1 and run.stdout == ""
    expect run.stderr.contains("game 1 wasn't changed") and run.stderr.contains("ending")
    expect since.outgoing_calls("POST").is_empty()
  })
}

// ## Against a clock that ticks

type Excuses = List<Excuse> where 1 <= it.size <= 3
type Runs = List<Excuses> where 1 <= it.size <= 3

fn file_of(excuses: [Excuse]) -> Text {
  var text = "kind,player,start,end\n"
  for excuse in excuses {
    period = period_of(excuse)
    who = if period.player is some(player) { "leave,{player}" } else { "outage," }
    text.add("{who},{period.span.start},{period.span.end}\n")
  }

  text
}

fn hours_text(count: Int) -> Text {
  if count == 0 { return "0s" }
  if count < 24 { return "{count}h" }
  if count % 24 == 0 { "{count / 24}d" } else { "{count / 24}d {count % 24}h" }
}

fn is_reopened_by(story: Story, excuses: [Excuse]) -> Bool {
  played = replay(story, excuses)
  story.is_forfeit and played.credits[played.mover] > 0 and played.expired_on[played.mover] is none
}

// Returns what a run should print, if earlier runs have had the excuses in `earlier`.
fn expected_ruling(story: Story, earlier: [Excuse], run: [Excuse]) -> Text {
  excused = replay(story, run).credits
  if excused == [0, 0] { return "" }

  played = replay(story, earlier + run)
  loser = ["ann", "bo"][played.mover]
  verdict: Text = if not story.is_forfeit {
    "play continues"
  } else if is_reopened_by(story, earlier) {
    "play continues, having been reopened earlier"
  } else if played.expired_on[played.mover] is some(move) {
    "the forfeit stands, since {loser}'s corrected clock still expired on move {move}"
  } else if excused[played.mover] == 0 {
    "the forfeit stands, since {loser}'s clock didn't run in an excused period"
  } else {
    "reopened, since {loser}'s corrected clock had not expired"
  }

  var text = "Game 1, ann v bo: {verdict}.\n"
  for side, player in ["ann (White)", "bo (Black)"] {
    added = played.credits[side] - replay(story, earlier).credits[side]
    text.add(if added == 0 { "  {player}: nothing" } else { "  {player}: {hours_text(added)}" })
    text.add(" credited")
    if excused[side] > added {
      text.add(" ({hours_text(excused[side] - added)} was credited earlier)")
    }

    clock = played.clocks[side]
    text.add(
      if clock < 0 { ", {hours_text(-clock)} over\n" } else { ", {hours_text(clock)} left\n" }
    )
  }

  text
}

test "run after run, what's printed and what's stored match a clock that ticks" (
  story: Story,
  runs: Runs,
) {
  with_games([record_of(story)], () => {
    var earlier = List<Excuse>()
    for excuses in runs {
      write_file("periods.csv", file_of(excuses))
      run = run_command("periods.csv")
      expect run.exit_code == 0 and run.stdout == expected_ruling(story, earlier, excuses)

      earlier.extend(excuses)
      expect hours_credited("1") == replay(story, earlier).credits.sum()
      expect (stored("1").ending is none)
        == (not story.is_forfeit or is_reopened_by(story, earlier))

      since = checkpoint()
      expect run_command("periods.csv").exit_code == 0
      expect since.outgoing_calls("POST").is_empty()
    }
  })
}

type Stories = List<Story> where 1 <= it.size <= 3

test "a run that leaves anything for a later one says so, whatever time the server has" (
  stories: Stories,
  excuses: Excuses,
) {
  games = stories.map(story => Game { ..record_of(story), as_of: hour(story.end) })
  with_games(games, () => {
    write_file("periods.csv", file_of(excuses))
    run = run_command("periods.csv")
    warnings = run.stderr.count("run this again")
    expect run.exit_code == 0 and warnings <= 1

    // Time passes, until every period is over.
    for id in Peers.games.keys() { Peers.games[id] = Game { ..stored(id), as_of: hour(100) } }
    since = checkpoint()
    rerun = run_command("periods.csv")
    expect rerun.exit_code == 0 and not rerun.stderr.contains("run this again")
    expect warnings == 1 or since.outgoing_calls("POST").is_empty()
  })
}

// ## While play continues

test "a move that comes first changes whose clock is credited" {
  with_games([game_in_play([], now: 4)], () => {
    Peers.events = [:move, :move]  // at hours 5 and 6
    expect run_command("outage.csv").stdout == """
      Game 1, ann v bo: play continues.
        ann (White): 2h credited, 1d 21h left
        bo (Black): 1h credited, 2d left

      """
    expect stored("1").corrections.map(correction => (correction.white, correction.black))
      == [([hours(3, 5)], [hours(5, 6)])]
  })
}

test "a resignation that comes first stands" {
  with_games([game_in_play([], now: 20)], () => {
    Peers.events = [:resignation]
    expect run_command("outage.csv")
      == CommandResult { stdout: "Game 1, ann v bo: the resignation stands.\n" }
    expect stored("1").corrections.is_empty()
  })
}

test "a flag that falls just before the credit is put right in the same run" {
  with_games([game_in_play([], now: 47)], () => {
    Peers.events = [:flag_fall]
    expect run_command("outage.csv").stdout.starts_with("Game 1, ann v bo: reopened")
    expect stored("1").ending is none
  })
}

test "a game that keeps changing is named, and the next run settles it" {
  with_games([game_in_play([], now: 20)], () => {
    Peers.events = List.filled(6, fake_server.Event.move)
    expect run_command("outage.csv") == CommandResult {
      exit_code: 1,
      stderr: """
        restitute: game 1 wasn't changed: the game kept changing
        restitute: 1 game couldn't be settled. It's safe to run this again.

        """,
    }

    expect run_command("outage.csv").stdout.contains("ann (White): 6h credited")
  })
}

// ## When calls fail

fn hours_credited(id: Str) -> Int {
  spans = stored(id).corrections.flat_map(correction => correction.white + correction.black)
  spans.sum(span => (span.end - span.start) / 1h)
}

test "a correction whose reply is lost is reported as done, and isn't sent again" {
  with_games([ended_game([], :timeout, at: 48)], () => {
    set_peer_behavior("chess", Behavior { path: "/games/1/corrections", delay: 20s })
    since = checkpoint()
    run = run_command("outage.csv")
    expect run.exit_code == 0 and run.stdout.starts_with("Game 1, ann v bo: reopened")
    expect since.outgoing_calls("POST").size == 1 and hours_credited("1") == 6
  })
}

test "a correction that lands late, after it was sent again, counts once" {
  with_games([ended_game([], :timeout, at: 48)], () => {
    set_peer_behavior("chess", Behavior { path: "/games/1/corrections", response: :late(500ms) })
    since = checkpoint()
    run = run_command("outage.csv")
    wait(1m)
    expect run.exit_code == 0 and run.stdout.starts_with("Game 1, ann v bo: reopened")
    expect since.outgoing_calls("POST").size > 1 and hours_credited("1") == 6
  })
}

test "a game that can't be settled gets no ruling, and doesn't hold up the others" {
  (behavior, message) = each(
    (Behavior { path: "/games/2", body: `{"id": "2"}` }, "game 2 wasn't changed"),
    (Behavior { path: "/games/2/corrections", response: :status(403) }, "game 2 wasn't changed"),
    (
      Behavior { path: "/games/2/corrections", response: :stall },
      "game 2 may or may not have been corrected",
    ),
  )
  with_games(one_of_each(), () => {
    set_peer_behavior("chess", behavior)
    run = run_command("outage.csv")
    expect run.exit_code == 1 and run.stderr.contains(message)
    expect not run.stdout.contains("Game 2") and run.stdout.count("Game ") == 3
  })
}

test "a sign-in page in reply to a correction isn't taken as done" {
  with_games([ended_game([], :timeout, at: 48)], () => {
    Peers.gateway = Gateway { reply: FakeResponse { body: "<h1>Sign in</h1>" }, forwards: false }
    run = run_command("outage.csv")
    expect run.exit_code == 1 and run.stdout == ""
    expect run.stderr.contains("game 1 may or may not have been corrected: the server answered 200")
    expect hours_credited("1") == 0
  })
}

test "a correction that's applied is reported as done, even if a gateway then hides the 201" {
  reply = each(
    FakeResponse { status: 200 },
    FakeResponse { status: 502 },
    FakeResponse { status: 503, headers: [("retry-after", "1")] },
    FakeResponse { status: 507, headers: [("retry-after", "1")] },
  )
  with_games([ended_game([], :timeout, at: 48)], () => {
    Peers.gateway = Gateway { reply, forwards: true }
    run = run_command("outage.csv")
    expect run.exit_code == 0 and run.stdout.starts_with("Game 1, ann v bo: reopened")
    expect hours_credited("1") == 6
  })
}

test "an earlier run's correction isn't mistaken for one that was lost" {
  with_games([ended_game([], :timeout, at: 55)], () => {
    expect run_command("outage.csv").exit_code == 0
    Peers.gateway = Gateway { reply: FakeResponse { status: 502 }, forwards: false }
    run = run_command("leave.csv")
    expect run.exit_code == 1 and run.stdout == ""
    expect hours_credited("1") == 6
  })
}

test "a run stops once its rulings can't be printed" {
  with_games(one_of_each(), () => {
    process = start_command("outage.csv")
    process.close_output()
    expect process.wait_for_exit(1m) == 1
    expect stored("4").corrections.is_empty()  // It's on the second page.
  })
}

test "whatever fails, the output is true, and running again credits each hour once" {
  with_games([ended_game([], :timeout, at: 48)], () => {
    run = simulate(() => run_command("outage.csv"))
    if run.exit_code == 0 { expect run.stdout.contains("reopened") }
    if run.stdout.contains("reopened") { expect stored("1").ending is none }
    wait(1m)
    if run.stderr.contains("wasn't changed") { expect hours_credited("1") == 0 }

    expect run_command("outage.csv").exit_code == 0
    expect hours_credited("1") == 6 and stored("1").ending is none
  })
}

test "arbiters who run at once, while the players move, credit each hour once" {
  files = ["outage.csv", "leave.csv", "outage.csv"]
  with_games([game_in_play([], now: 20), ended_game([], :timeout, at: 55)], () => {
    Peers.events = [:move, :move, :move]
    set_peer("chess", :flaky(each(0, 30)))
    _ = simulate(only: [], () => tasks.map(files, file => run_command(file)))

    set_peer("chess", :ok)
    for file in files { expect run_command(file).exit_code == 0 }
    wait(1m)
    expect hours_credited("1") == 9 and hours_credited("2") == 9
    expect stored("2").corrections.count(correction => correction.reopens) == 1
  })
}
