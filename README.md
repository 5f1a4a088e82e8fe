# Chess Clock Restitution

A command that gives correspondence chess players back the time lost to outages or approved leave. It replays each game's move times from a game server, credits the excused time in which a player's clock was running, reopens the games that were wrongly forfeited, and prints a ruling for every affected game. Play can continue while it runs, and it's always safe to run again.

[API.md](API.md) says what the server has to provide, and [NOTES.md](NOTES.md) has the finer points of the rules.

## Running it

List the excused periods in a CSV file, as in demo/periods.csv. An outage excuses everyone, and leave excuses one player. Times are RFC 3339, with any offset.

    kind,player,start,end
    outage,,2027-01-04T06:00:00Z,2027-01-04T12:00:00Z
    leave,dee,2027-01-03T00:00:00Z,2027-01-05T00:00:00Z

Build it, and try it on the demo's server, which needs Python 3.10 or later, and stops after ten minutes:

    stet build
    python3 demo/server.py 8080 &
    export CHESS_SERVER_URL=http://127.0.0.1:8080 CHESS_SERVER_TOKEN=demo
    tmp/main --dry-run demo/periods.csv    # changes nothing
    tmp/main demo/periods.csv

The last command prints:

    Game 101, ann v bo: reopened, since bo's corrected clock had not expired.
      ann (White): nothing credited, 3d 14h left
      bo (Black): 4h credited, 4h left
    Game 102, cy v dee: play continues.
      cy (White): 3h 30m credited, 2d left
      dee (Black): 1d 8h 30m credited, 2d left
    Game 103, eve v ann: the forfeit stands, since eve's corrected clock still expired on move 1.
      eve (White): 6h credited, 6h over
      ann (Black): nothing credited, 3d left
    Game 104, bo v cy: the resignation stands.

A credit can't be taken back, so do a dry run first. Only time that has passed is credited, so for leave that isn't over, run it again afterward.

| Exit code | Meaning |
|-|-|
| 0 | Every game was settled. |
| 1 | Some may not have been. Standard error says which, or why the run stopped. Run it again. |
| 2 | The file, an option or a setting is wrong, and nothing was changed. |

## What's proved

These hold for every correction that's sent, judged by the record of the game that was last read and the periods as they were parsed:
- It credits each player with exactly the excused time in which their own clock was running, less what the record shows as credited before. No instant is in it twice, or goes to both players.
- It reopens the game if, and only if, the game was lost on time, the loser's clock ran in an excused period, and their corrected clock had time left at the end of each of their turns.
- It's never for a game that ended by resignation, agreement or anything else but time.

It's also proved that the rules call for a correction whenever something is owed, and that a dry run sends none.

## What's only tested

- That every affected game is found, and that a correction which is called for is sent.
- Reading the options, the CSV and the server's JSON, and writing a correction as JSON.
- The printed rulings, including their amounts and clocks.
- That each minute is credited once, and the output is true, despite moves during a run, lost replies, kills and arbiters who run at once. This depends on the server keeping corrections and checking versions as API.md says, and has only been tried against stand-ins.

A record whose moves are out of order is refused when it's read, and its game is reported as not settled.
