# What the game server has to provide

Every call has the header `Authorization: Bearer TOKEN`. Bodies are JSON, and times are RFC 3339. A span is `{"start": TIME, "end": TIME}`, and includes its start but not its end. Every field that's listed here has to be present, even if it's null. Any others are ignored.

## GET /games?from=TIME&to=TIME&cursor=TEXT
Lists the games that were in play at any time between `from` and `to`, including those that have ended. Listing others too does no harm, if they have begun. An id can't be empty, `.` or `..`, since it goes in a path.

    {"games": [{"id": "101", "white": "ann", "black": "bo"}], "next": "101"}

The first call has no `cursor`. Each later one passes the `next` of the page before, which is null on the last page.

## GET /games/ID

    {
      "id": "101",
      "version": 7,
      "as_of": "2027-01-07T12:00:00Z",
      "white": "ann",
      "black": "bo",
      "control": {"initial_seconds": 259200, "bonus_seconds": 86400, "bonus_moves": 1},
      "started_at": "2027-01-01T00:00:00Z",
      "moves": ["2027-01-01T10:00:00Z"],
      "pauses": [],
      "corrections": [],
      "ending": {"reason": "timeout", "at": "2027-01-04T10:00:00Z"}
    }

| Field | Meaning |
|-|-|
| `version` | Goes up with every move, pause, ending and correction. |
| `as_of` | The server's time. The record is complete up to then. |
| `control` | Each player starts with `initial_seconds`, and gains `bonus_seconds` after every `bonus_moves` of their own moves. |
| `moves` | When each move was made, in order. White's clock starts at `started_at`. |
| `pauses` | The spans in which neither clock ran. One that's still going on ends at `as_of`. |
| `corrections` | Every correction that has been applied, as it was sent. |
| `ending` | Null while the game is in play. `at` is when it was closed to moves. `reason` is `timeout` (the player to move lost on time), `resignation`, `agreed_draw`, `checkmate`, `stalemate` or `other`. |

`started_at`, the moves, `ending.at` and `as_of` have to be in that order, though they may be equal. Otherwise the record is refused.

## POST /games/ID/corrections

    {
      "version": 7,
      "correction": {
        "id": "0b6f1c0e-8a53-4f0e-9d0b-0d6c1f3b7a42",
        "white": [],
        "black": [{"start": "2027-01-04T06:00:00Z", "end": "2027-01-04T10:00:00Z"}],
        "reopens": true
      }
    }

If `version` isn't the game's version, the server changes nothing and responds with 409. Otherwise it does all of this in one step, and then responds with 201:
- It adds the correction to `corrections`, and raises `version`.
- It adds the length of each player's spans to that player's clock.
- If `reopens` is true, it adds a pause from `ending.at` until now, and removes `ending`. If it's false, a game that has ended stays ended.

Any other 4xx also means that nothing was changed. After any other status, even a 200, the command reads the game again to see whether the correction is there.
