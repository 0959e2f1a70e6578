# Notes

## Open questions
SPEC.md is a short brief, so these were decided here.
- **Does "never stops" include the time that the server is down?** Taken as no. The clock runs whether or not anyone is connected, and a restart carries on from the saved hour.
- **Who is in the crew?** Everyone who can reach the port. There's one plantation and one tally, and a name is only a label, with no password.
- **What happens to a bunch that the shed refuses?** It stays on the cable, and blocks those behind it until it's parked, wanted or spoiled.
- **Does a spoiled bunch stay on the cable?** No. It's cut down at once, since SPEC.md counts it apart from those that hang.

## Rules that must always hold
1. Bunches on one cable never change order, and no cable holds more than it has room for.
2. The last bunch into a spur is the first one out.
3. The shed accepts a bunch only if it fits an open order when it arrives, and each order is tallied once.
4. Every bunch picked is hanging, packed or spoiled.
5. A ripe bunch hastens those next to it and no others, and if nobody hauls, the forecast comes true.
6. My line of moves happens whole or not at all, whatever the rest of the crew is doing, and once it's confirmed no crash undoes it.
