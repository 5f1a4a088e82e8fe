"""A stand-in for the game server in API.md, which keeps its games in memory.

    python3 demo/server.py PORT

It takes the token "demo", and stops after ten minutes. Its clock stands still, so that the rulings
are always the same.
"""
import http.server
import json
import sys
import threading
import urllib.parse
from datetime import datetime

NOW = "2027-01-07T12:00:00Z"
PAGE_SIZE = 200


def game(id, white, black, moves, ending=None, started_at="2027-01-01T00:00:00Z"):
    """Each player has three days, and gains a day with each move."""
    return {
        "id": id, "version": 1, "as_of": NOW, "white": white, "black": black,
        "control": {"initial_seconds": 3 * 86400, "bonus_seconds": 86400, "bonus_moves": 1},
        "started_at": started_at, "moves": moves, "pauses": [], "corrections": [],
        "ending": ending and {"reason": ending[0], "at": ending[1]},
    }


def parse_time(text):
    return datetime.fromisoformat(text.replace("Z", "+00:00"))


class Handler(http.server.BaseHTTPRequestHandler):
    protocol_version = "HTTP/1.1"
    disable_nagle_algorithm = True

    def do_GET(self):
        body = self.rfile.read(int(self.headers.get("Content-Length", 0)))
        with self.server.lock:
            status, value = self.answer(body)
            reply = json.dumps(value).encode()
        self.send_response(status)
        self.send_header("Content-Type", "application/json")
        self.send_header("Content-Length", str(len(reply)))
        self.end_headers()
        self.wfile.write(reply)

    do_POST = do_GET

    def answer(self, body):
        if self.headers["Authorization"] != "Bearer demo":
            return 401, {}
        url = urllib.parse.urlsplit(self.path)
        games = self.server.games
        match [self.command, *map(urllib.parse.unquote, url.path.split("/")[1:])]:
            case ["GET", "games"]:
                return 200, page(list(games.values()), dict(urllib.parse.parse_qsl(url.query)))
            case ["GET", "games", id] if id in games:
                return 200, games[id]
            case ["POST", "games", id, "corrections"] if id in games:
                return correct(games[id], json.loads(body)), {}
        return 404, {}

    def log_message(self, *_):
        pass


def page(games, query):
    first = int(query.get("cursor", 0))
    end = first + PAGE_SIZE
    listings = [
        {key: each[key] for key in ("id", "white", "black")}
        for each in games[first:end]
        if parse_time(each["started_at"]) <= parse_time(query["to"])
        and (not each["ending"] or parse_time(each["ending"]["at"]) >= parse_time(query["from"]))
    ]
    return {"games": listings, "next": str(end) if end < len(games) else None}


def correct(record, submission):
    if submission["version"] != record["version"]:
        return 409
    record["version"] += 1
    record["corrections"].append(submission["correction"])
    if submission["correction"]["reopens"]:
        record["pauses"].append({"start": record["ending"]["at"], "end": NOW})
        record["ending"] = None
    return 201


class Server(http.server.ThreadingHTTPServer):
    request_queue_size = 64

    def __init__(self, port, games):
        super().__init__(("127.0.0.1", port), Handler)
        self.games = {each["id"]: each for each in games}
        self.lock = threading.Lock()
        threading.Thread(target=self.serve_forever, daemon=True).start()


GAMES = [
    game("101", "ann", "bo", ["2027-01-01T10:00:00Z"], ("timeout", "2027-01-04T10:00:00Z")),
    game("102", "cy", "dee", ["2027-01-02T12:00:00Z", "2027-01-04T08:30:00Z", "2027-01-06T00:00:00Z"]),
    game("103", "eve", "ann", [], ("timeout", "2027-01-04T12:00:00Z")),
    game("104", "bo", "cy", ["2027-01-03T00:00:00Z"], ("resignation", "2027-01-05T00:00:00Z")),
    game("105", "dee", "eve", ["2027-01-01T09:00:00Z"], ("agreed_draw", "2027-01-01T20:00:00Z")),
]

if __name__ == "__main__":
    Server(int(sys.argv[1]), GAMES)
    threading.Event().wait(600)
