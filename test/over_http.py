#!/usr/bin/env python3
# Runs the built program, $PROGRAM, against the demo's server over a real socket.
import os
import pathlib
import subprocess
import sys
import time
from datetime import timedelta

demo = pathlib.Path(__file__).resolve().parent.parent / "demo"
sys.dont_write_bytecode = True
sys.path.insert(0, str(demo))
from server import GAMES, Server, game, parse_time

server = Server(int(os.environ["PORT"]), GAMES)
settings = {**os.environ, "CHESS_SERVER_URL": os.environ["URL"], "CHESS_SERVER_TOKEN": "demo"}


def start(periods, output):
    return subprocess.Popen([os.environ["PROGRAM"], periods], env=settings, stdout=output, text=True)


def run(periods):
    began = time.monotonic()
    process = start(periods, subprocess.PIPE)
    output, _ = process.communicate()
    assert process.returncode == 0, process.returncode
    print(f"{len(server.games)} games in {time.monotonic() - began:.1f} s")
    return output


def credited(record, side):
    spans = [span for correction in record["corrections"] for span in correction[side]]
    return sum((parse_time(span["end"]) - parse_time(span["start"]) for span in spans), timedelta())


# The demo.
output = run(demo / "periods.csv")
assert output == """\
Game 101, ann v bo: reopened, since bo's corrected clock had not expired.
  ann (White): nothing credited, 3d 14h left
  bo (Black): 4h credited, 4h left
Game 102, cy v dee: play continues.
  cy (White): 3h 30m credited, 2d left
  dee (Black): 1d 8h 30m credited, 2d left
Game 103, eve v ann: the forfeit stands, since eve's corrected clock still expired on move 1.
  eve (White): 6h credited, 6h over
  ann (Black): nothing credited, 3d left
Game 104, bo v cy: the resignation stands.
""", output

# A large server, with two arbiters at once. Each forfeit is reopened by one correction.
forfeit = ("timeout", "2027-01-04T10:00:00Z")
server.games = {str(i): game(str(i), f"w{i}", f"b{i}", ["2027-01-01T10:00:00Z"], forfeit) for i in range(5000)}
other = start(demo / "periods.csv", subprocess.DEVNULL)
assert run(demo / "periods.csv").count("reopened") == 5000
assert other.wait() == 0
for record in server.games.values():
    assert record["ending"] is None and len(record["corrections"]) == 1, record
    assert credited(record, "black") == timedelta(hours=4), record

# The longest game that chess allows, with a move each hour, and two outages in each turn.
first = parse_time("2024-01-01T00:00:00Z")
turns = 17_697


def at(minutes):
    return (first + timedelta(minutes=minutes)).isoformat()


moves = [at(60 * turn) for turn in range(1, turns)]
server.games = {"long": game("long", "ann", "bo", moves, ("timeout", at(60 * turns)), started_at=at(0))}
rows = [f"outage,,{at(30 * i + 5)},{at(30 * i + 6)}\n" for i in reversed(range(2 * turns))]
pathlib.Path("many.csv").write_text("kind,player,start,end\n" + "".join(rows))
assert "reopened, since ann's" in run("many.csv")
assert "nothing credited" in run("many.csv")
long = server.games["long"]
assert credited(long, "white") + credited(long, "black") == timedelta(minutes=2 * turns)
