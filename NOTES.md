# Notes

## Rules that must always hold
1. Bunches on one cable never change order, and no cable holds more than it has room for.
2. The last bunch into a spur is the first one out.
3. The shed accepts a bunch only if it fits an open order when it arrives, so nothing is packed for a truck on the road. An order's wants change only when a bunch is packed for it.
4. Every bunch picked is hanging, packed or spoiled, and only one of those. No two hanging bunches share a tag.
5. A ripe bunch hastens those next to it and no others, and if nobody hauls, the bunches' forecast comes true. So does the road's, if nobody declines or works the gate either.
6. My line of moves happens whole or not at all, whatever the rest of the crew is doing, and once it's confirmed no crash undoes it.
7. The saved game changes only by an hour or a line of legal moves, so the clock never goes back.
8. Every truck that ever came is on the road, at a dock, filled, missed or declined, and only one of those, so each order is tallied once.
9. Trucks dock in the order that they joined, with just the wants and the stay that the road showed, and never through a shut gate.
10. A fetch costs exactly one haul and leaves the named bunch on main, or else it's refused and changes nothing.
11. No line of mine packs a bunch if another player has played since my last map, even when we send at the same moment. With nobody else playing, no line is refused for that.
12. Once I've seen a later hour than the one in which my line got `Unsure:`, that line stays played or unplayed. So while the game can't be saved, moves are refused and no hour passes, and any news that's waiting is sent before an `Unsure:` reply.

## Other rules that a player would notice
- **The clock** runs whether or not anyone is connected, and stops while the server is down. A restart begins the saved hour afresh.
- **An hour.** Bunches ripen and spoil first, then one is picked, then trucks leave, then one joins the road, and then one docks. So the place that a docking frees on a full road is taken an hour later. Neighbors count as they were when the hour began. When a bunch spoils, those beside it become neighbors, and its train parts there.
- **Orders** are drawn without looking at the cables. If two trucks that want a bunch leave in the same hour, the one that came first gets it. Bunches on a truck that leaves short still count as packed.
- **Commands** ignore case. A push to the shed is refused if its first bunch fits no order.
- **Tags** run from 1 to 99, and then start again. A tag's letters must be a size and then `g`, `t` or `r`, or the line isn't a command. A refusal gives just the tag's number.
- **A fetch** looks for its bunch where the line's earlier moves have left it. It's refused for the first of these that's true: no bunch has the tag, it's already on main, no hauls are left, main has no room for that bunch's train, or another train is in the way. The last names the bunch that would have to leave the line first.
- **A decline** is refused first if that truck isn't on the road, and then for want of hauls. Trucks are numbered as they join the road, and their numbers never start again. `decline` with a number over 2^56 isn't a command.
- **The gate.** `gate shut` and `gate open` get the same reply even if the gate already was so. Opening it docks nobody until the next hour.
- **A map** counts from when it's drawn, whether or not I've read it. So if I send a packing line twice together, and the first is refused because the crew has moved, the second is played. A refused trial has no map, so it doesn't count.
- **The news** tells of other players' hauls and declines, or of their last move if a line has neither. If a line leaves the gate changed, and that wasn't just told, it then says so once. So `gate shut; set b` is two lines of news, and a lone `gate shut` is heard even if the gate was shut already. It tells of a truck that joins the road, unless that truck docks in the same hour. The news isn't saved, and a player who falls over 200 items behind is told that they missed some.
- **A name** is 1 to 16 ASCII letters or digits. It's only a label, and two players may share one.
- **A connection** is closed, with a `No:` that says why, after a bad name, five minutes without a name, a line of over 1,024 bytes, or a line that takes over 30 seconds to arrive. A line that never gets its end isn't played, and a player who has given a name may stay silent for good. After a burst of 50 lines, each connection is slowed to ten a second, whatever its address. If the server stops meanwhile, the lines that are still waiting aren't played, and the player is told that it's stopping. Lines that are sent together may be answered together, so a crash can leave several saved and unanswered.
