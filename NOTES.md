# Notes

## Open questions
SPEC.md is a short brief, so these were decided here.
- **Does "never stops" include the time that the server is down?** Taken as no. The clock runs whether or not anyone is connected, and a restart carries on from the start of the saved hour. So a server that's restarted more often than `--hour` never moves on.
- **Who is in the crew?** Everyone who can reach the port. There's one plantation and one tally, and a name is only a label, with no password.
- **Should the limit on lines be for each address?** Taken as no, since a crew may share one. It's for each connection, so a client that keeps reconnecting can save thousands of free moves a second, and flood the news.
- **What happens to a bunch that the shed refuses?** It stays on the cable, and blocks those behind it until it's parked, wanted or spoiled.
- **Does a spoiled bunch stay on the cable?** No. It's cut down at once, since SPEC.md counts it apart from those that hang.
- **Should lines that are sent together be answered one by one?** Taken as no. Their replies may wait until the last is saved, so a crash can leave several saved and unanswered. Answering each at once would drop the later lines of a client that hangs up without reading.

## Rules that must always hold
1. Bunches on one cable never change order, and no cable holds more than it has room for.
2. The last bunch into a spur is the first one out.
3. The shed accepts a bunch only if it fits an open order when it arrives. An order's wants change only when a bunch is packed for it, and each order is tallied once.
4. Every bunch picked is hanging, packed or spoiled, and only one of those. No two hanging bunches share a tag.
5. A ripe bunch hastens those next to it and no others, and if nobody hauls, the forecast comes true.
6. My line of moves happens whole or not at all, whatever the rest of the crew is doing, and once it's confirmed no crash undoes it.
7. The saved game changes only by an hour or a line of legal moves, so the clock never goes back.

## Other rules that a player would notice
- A name is 1 to 16 ASCII letters or digits, and two players may share one. A bad name, or five minutes without one, closes the connection. After that a player may stay silent for good.
- Commands ignore case. A line over 1,024 bytes closes the connection, and so does one that takes over 30 seconds to arrive. A line that never gets its end isn't played.
- After a burst of 50 lines, a connection is slowed to ten a second. If the server stops meanwhile, the lines that are still waiting aren't played, and the player is told that it's stopping.
- A refusal begins with `No:` and costs nothing. A push to the shed is refused if its first bunch fits no order.
- A reply that begins with `Unsure:` means that the disk failed partway, and the moves may have been saved.
- While the game can't be saved, moves are refused and no hour passes.
- Tags run from 1 to 99, and then start again.
- A bunch is picked at an age from 0 to 8. In an hour, bunches ripen and spoil first, then one is picked, then trucks leave, and then one comes.
- Neighbors count as they were when the hour began. When a bunch spoils, those beside it become neighbors, and its train parts there.
- If two trucks that want a bunch leave in the same hour, the one that came first gets it.
- Orders are drawn without looking at the cables, so some can't be filled. Bunches on a truck that leaves short still count as packed.
- The news tells of other players' hauls, or of their last move if a line has no haul. It isn't saved, and a player who falls over 200 items behind is told that they missed some.
- `--seed` is ignored once a game has been saved.
