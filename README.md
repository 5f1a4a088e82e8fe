# Chess Clock Restitution

A command that gives correspondence chess players back the time lost to outages or approved leave. It replays each game's move times from a game server, credits the excused time in which a player's clock was running, reopens the games that were wrongly forfeited, and prints a ruling for every affected game. Play can continue while it runs, and it's always safe to run again.

[API.md](API.md) says what the server has to provide, and [NOTES.md](NOTES.md) has the finer points of the rules.

## Running it

List the excused periods in a CSV file, as in demo/periods.csv. An outage excuses everyone, and leave excuses one player. Times are RFC 3339, with any offset.

    kind,player,start,end
    outage,,2027-01-04T06:00:00Z,2027-01-04T12:00:00Z
    leave,dee,2027-01-03T00:00:00Z,2027-01-05T00:00:00Z

Build it, and try it on the demo's server, which needs Python 3.10 or later, and stops after ten minutes:

    stet build
    python3 demo/server.py 8080 &
    export CHESS_SERVER_URL=http://127.0.0.1:8080 CHESS_SERVER_TOKEN=demo
    tmp/main --dry-run demo/periods.csv    # changes nothing
    tmp/main demo/periods.csv

The last command prints:

    Game 101, ann v bo: reopened, since bo's corrected clock had not expired.
      ann (White): nothing credited, 3d 14h left
      bo (Black): 4h credited, 4h left
    Game 102, cy v dee: play continues.
      cy (White): 3h 30m credited, 2d left
      dee (Black): 1d 8h 30m credited, 2d left
    Game 103, eve v ann: the forfeit stands, since eve's corrected clock still expired on move 1.
      eve (White): 6h credited, 6h over
      ann (Black): nothing credited, 3d left
    Game 104, bo v cy: the resignation stands.

A credit can't be taken back, so do a dry run first. Only time that has passed is credited, so for leave that isn't over, run it again afterward. It warns you if a period isn't over by your clock, or by the server's in any record that it read.

| Exit code | Meaning |
|-|-|
| 0 | Every game was settled. |
| 1 | Some may not have been. Standard error says which, or why the run stopped. Run it again. |
| 2 | The file, an option or a setting is wrong, and nothing was changed. |

## What's proved

The proofs start from the options, the file's periods and the server's replies as they were parsed. They end at the body of a correction and the numbers in a ruling.

**Every correction that's sent** (src/rulings.stet, src/settlement.stet) is worked out from the file's periods and the record of the game that was last read, and names that record's version.
- It credits each player with exactly the excused time in which their own clock was running, less what the record shows as credited before. No instant is in it twice, or goes to both players.
- It reopens the game if, and only if, the game was lost on time, the loser is due some credit, and their corrected clock had time left at the end of each of their turns.
- It's never for a game that ended by resignation, agreement or anything else but time.
- A dry run sends none, and makes no request but a GET.

**What's owed is sent** (src/settlement.stet). Outside a dry run, a game counts as settled only if its record shows that nothing is owed, or a correction was answered with 201, or that correction's id turned up in a record. A game is given up on only if it couldn't be read, or a correction was tried.

**No game is skipped** (src/search.stet, src/main.stet). Every affected game was in play during the time that the server is asked about. Once the command line is accepted, the exit code is 0 only if the pages were followed to the last, every listed game of a player with an excused period was settled, and the ruling of each one that's affected was printed. If it's 2, no correction was sent.

**The rulings are true** (src/figures.stet). One is printed only for a game that was settled, and its verdict is true of the record that it was made on, down to the turn in which a clock expired. The amount for each player is the length of their spans in the correction. The clock is the record's, plus that amount. If the server follows API.md, a reopened game resumes with those clocks, and the player to move has more than zero.

**A game stays settled** (src/reruns.stet), if the server applies corrections as API.md says, and never rewrites a game's past.
- Whatever is played in between, and whatever periods a later run has, it gives back no instant that an earlier one did.
- Once a correction is applied, the same periods bring no more credit and no reopening, however the game goes on or ends. The exception is when a clock has run in one of them since, as with leave that wasn't over, and then only that time is credited.

## What's only tested

- Parsing the options and the server's JSON, finding each row's cells in the CSV, and the URLs that are called.
- The wording: turning a verdict and its numbers into text, and naming on standard error each game that couldn't be settled. Whole rulings are compared, run after run, with a model that plays generated games an hour at a time.
- The warning to run it again for a period that isn't over.
- That a run succeeds when the server works. The proofs allow it to fail with exit code 1.
- That each correction gets an id of its own.
- That each minute is credited once, and the output is true, despite moves during a run, lost replies, kills and arbiters who run at once.

## What's checked at run time, or assumed

A record or a page is refused when it's read if a field is missing, and so is a record whose times are out of order, or that's for another game. The run then exits with 1.

Nothing checks that the server lists every game that it should, under the names in its record, or that it keeps corrections and checks versions as API.md says. The command has only been tried against stand-ins.
