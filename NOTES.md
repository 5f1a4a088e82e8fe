# Notes

## Open questions about the spec
- **Which server?** The spec names no API, so this program defines one (API.md). The server has to keep each game's credits, and refuse a correction to a game that has changed. Without those two, runs can't avoid crediting a minute twice.
- **When is the corrected clock judged?** Up to the moment of the forfeit, and not up to today, since nobody can move in a closed game. If it reached zero in any of the player's turns, even one that the server let pass, the forfeit stands.
- **What if the server flagged a player whose replayed clock had time left?** The game is reopened if that player is due any credit, however little, and otherwise the forfeit stands. So a server that ignores a credit and flags the player anyway needs an arbiter's own ruling. The alternative is to reopen these too, but then running again can undo a fair forfeit.
- **Which time control?** A bank of time, with a bonus after every so many moves, such as 50 days for each 10. Unused time carries over. A clock that's reset at each move isn't supported.
- **Can the server list a game that hasn't begun?** Not as API.md stands. A record whose start is still to come is refused, so the game is named and the run exits with 1, though the others are settled. The alternative is to pass over it as unaffected.
- **Should a page give the server's time?** Only a record does. So if the server's clock is behind the arbiter's, a game that begins after the list is read, in a period's last moments, can be missed with no warning. Running again finds it.
- **Does a reopened game get a grace period?** No, since the spec gives none. The player resumes with just what the corrected clock showed, which may be minutes, so the arbiter should tell them.

## Rules that must always hold
1. No minute is given back to me twice, however many periods, runs, arbiters or retries cover it.
2. I get back all the excused time in which my own clock was running, and no other time. My opponent's leave gives me nothing.
3. A game that I won on time is reopened only if my opponent's corrected clock would not have expired. If it wouldn't have, and they're due some credit, it is reopened. Running the same periods again never takes away a win that came after they were credited in full.
4. A resignation, an agreed draw or any other result but a forfeit on time is never touched.
5. If I move, resign or lose on time during a run, the ruling is about the game as it then stands.
6. Every affected game gets a ruling, which says that something was done only if it was. A game that couldn't be settled is named.

## Other rules
- Time is credited exactly, to the microsecond, with no rounding to minutes. Anything finer in a time is dropped. A period includes its start and not its end.
- A clock has expired when it reaches zero. A move's bonus is added after the move, so it can't save that move.
- A game is affected if a player's clock ran during time that this run excuses for that player.
- Credit is recorded even when a forfeit stands, so that periods from separate runs add up.
- Players' names have to match the server's exactly, including their case.
- A game is reported as "wasn't changed" only if every correction for it was refused with a 4xx or never sent. If one got no clear answer and hasn't turned up in the record, it "may or may not have been corrected".
