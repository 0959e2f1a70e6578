# The Banana Cableway

This is a server for a shunting puzzle that never stops. Pickers hang banana bunches on overhead cables, and trucks at the packing shed want particular sizes and ripenesses. Your job is to haul the right bunches to the shed before each truck leaves. Bunches can't pass each other, so you reorder them in dead-end spurs, and a ripe one hastens its neighbors, so it matters where you park it. Everyone who connects joins one crew, on one plantation.

## Your first game

Build the server and start it:

    stet build
    tmp/main --listen 127.0.0.1:9000 --seed 1 --hour 10m

`--seed` decides what a new game brings, and is random if you leave it out. `--hour` sets how long a plantation hour lasts. That's normally 20 seconds, but ten minutes gives you time to follow this example before anything changes. The example needs a new game, so if you've played before, move the folder data/ aside.

In another terminal, connect with any line-by-line client, such as `nc 127.0.0.1 9000`, and type a name. The server welcomes you, and shows the map:

    Hour 10. Hauls: 12 of 12. Orders filled: 0, with 0 in a row.
      east     --08Lg--05Mt--04Mt--03Mt--02Lt-->+
      west     --10Sg--09Lg--07Lg--06Sg--01Mt-- |
             +----------------------------------+
      main   +>---o-----o-----o-----o-----o---->+
             +----------------------------------+
      spur a +>---o-----o-----o-----o----]
      spur b   ---o-----o-----o----]
      spur c   ---o-----o----]
      shed     --[ 2 trucks ]
      Truck 1 leaves in 24h and wants St Sr Mt Lt
      Truck 2 leaves in 27h and wants Mg Mr Lr

Bunches run from left to right. They start on the field lines, east and west, and cross the main line to a spur or to the shed. Each `o` is room for one more. `02Lt` is bunch 2, which is large (`S`, `M`, `L`) and turning (`g` green, `t` turning, `r` ripe).

Truck 1 wants an `Mt` and an `Lt`, and both are at the head of the east line. Type the line after the `>` to couple them into a train, haul it onto main, and push it to the shed:

    > couple 3 2; feed east; push shed
    Coupled 03Mt 02Lt.
    Hauled 03Mt 02Lt from east to main.
    Packed 02Lt on truck 1, which still wants St Sr Mt.
    Packed 03Mt on truck 1, which still wants St Sr.

The new map follows that reply. Truck 2 wants an `Mr`, so park the next two bunches in spur a to ripen:

    > couple 5 4; feed; push a
    Coupled 05Mt 04Mt.
    Hauled 05Mt 04Mt from east to main.
    Hauled 05Mt 04Mt from main to spur a.

Now type `forecast` to see when they'll be ripe, or `help` for a summary of the rules.

## The rules

**Hauls.** A train is one bunch, or several that are coupled. A train of any length takes one haul, and needs room for all of it. The crew gets two hauls an hour, and can save up twelve. Switches, couplings and the gate are free.

**Bunches.** Each hour the pickers bring a green bunch to one of the field lines, and hang it if there's room. A bunch is turning at age 12, ripe at 24, and spoiled at 36, when it's cut down. Each hour it ages by one, and by one more for each ripe bunch next to it on its cable, coupled or not.

**Trucks.** Each truck wants two to four bunches, and stays 20 to 30 hours from when it docks. It leaves as soon as it's full, which adds one to the crew's streak of filled orders. If it leaves short, the streak ends.

**The shed.** Only a docked truck's order is open. A train is unloaded from its head, until a bunch fits no open order. That one stays on main, and blocks those behind it. A bunch goes on the truck that wants it and leaves soonest.

**The road.** Up to three trucks wait there in line, for as long as it takes, and the map lists them below the docked ones. Each hour one joins if there's room. Then the first one docks, if the gate is open and any of the three docks is free.

**Taking a break.** To stop, shut the gate. Some orders can't be filled, and a docked truck can't be declined, so a shut gate keeps the streak only if every docked truck gets filled. The clock, the pickers and the ripening go on, and the road waits for `gate open`.

## Commands

| Command | What it does |
|-|-|
| `feed east`, `feed west` | Hauls a field line's first train onto main |
| `push a`, `b`, `c` or `shed` | Hauls main's first train into a spur, or to the shed |
| `pull a`, `b` or `c` | Hauls the train at a spur's mouth back onto the head of main |
| `fetch 7` | Hauls bunch 7's train onto main, as `feed` or `pull` would, and sets that line's switch. It's refused if another train is in the way |
| `set east`, `west`, `a`, `b`, `c` or `shed` | Sets a switch. A plain `feed`, `push` or `pull` follows the switches |
| `couple 7 9` | Makes one train (`==`) of 7, 9 and those between, and parts it from the rest |
| `uncouple 7` | Frees a bunch from both neighbors |
| `decline 5` | Sends truck 5 off the road for good, for two hauls. It isn't a miss, and leaves the streak alone |
| `gate shut`, `gate open` | Stops trucks from docking, or lets them dock again |
| `feed; push b` | Plays several moves together, or none if one is refused |
| `try feed; push b` | Shows the map and forecast that those moves would give |
| `look`, `l` or an empty line | Shows the map |
| `forecast` or `f` | Shows each bunch's ripeness hour by hour, and when each truck waits (`.`) and stays (`#`), if nobody hauls, declines or works the gate. A `>` means that the strip goes on past 40 hours |
| `tally` | Shows the crew's orders, its best streak and what became of the bunches |
| `news on`, `news off` | Starts or stops the news of hours and of other players' moves, whose lines begin with `*` |
| `help` or `?` | Shows a summary of the rules and commands |
| `quit` | Closes your connection |

Each reply ends with an empty line. A refusal begins with `No:` and costs nothing. In `fetch`, `couple` and `uncouple`, you can type a bunch as the map shows it, as in `fetch 02Lt`. Only the number, which is its tag, counts, so it doesn't matter if the bunch has ripened since.

### When others are playing
Nothing comes back from the shed, so a line that would pack a bunch is refused if another player has played a line of moves since you were last sent a map. You get the map as it now is, and can send the line again. The game's own refusals come first.

Any map counts, even a trial's or that refusal's, but news, the forecast and the tally don't. Any line played on another connection counts, whatever its moves or its player's name. Hours don't count, so ripening or spoiling can still change what your line packs.

## Keeping a server

There are no passwords, so anyone who can reach the port can play.

The game is saved in the folder that the environment variable DATA names, or else in data/. A restart carries on with that game, and ignores `--seed`. A game that was saved before there was a road still opens, with an empty road, an open gate and no trucks declined. Once it's been played on, the older program can't read it.

A reply that begins with `Unsure:` means that the disk failed partway, and your line may have been saved even if the map doesn't show it. Wait until another hour has passed, and then look: from then on, the line stays played or unplayed. With the news off, look once straight away to learn which hour it is, since your last map may be from an earlier one.

## What's proved

The compiler proves these for every game, and not just for those that a test tries. The rulebook, in src/rulebook.stet and src/shed_rules.stet, says what a move and an hour may do. **Every save after a game's first is proved to follow from the one before,** by one hour that brings what the seed decides, by one line of legal moves, or by no change. That covers any code that saves, so these hold of the saved game.
- **Order.** No move or hour reorders the bunches on a cable, and no cable holds more than its capacity.
- **Spurs.** Bunches enter and leave a spur at the same end, so the last one in is the first one out.
- **Fetching.** A fetch costs exactly one haul, and moves just the named bunch's train, to the back of main from a field line or to its head from a spur. It sets that line's switch, and leaves the other alone. It never takes a train past another.
- **The shed.** Each bunch that it takes closes one open request for its size and ripeness at that moment, on the docked truck that wants it and leaves soonest. Nothing is packed for a truck on the road. Nothing else changes an order's wants, until its truck's time is up or it's declined.
- **The road.** Trucks dock in the order that they joined, one an hour at most, with the wants and the stay that they had on the road, and never through a shut gate. The first one does dock whenever the gate is open and an hour finds a dock free. A truck leaves the road only by docking, or by a `decline` that names it.
- **The gate.** Only a `gate` move changes it. While it's shut and the docks are empty, no hour misses an order or ends the streak. But a docked truck can't be declined, and ends the streak if its time runs out, even behind a shut gate.
- **Every bunch.** The number picked equals those hanging, packed and spoiled. No bunch hangs twice, none comes back once it's gone, and no two hanging bunches share a tag.
- **Ripening.** An hour adds one to each bunch's age, and one for each ripe neighbor, and cuts down exactly those that reach 36. Nothing else changes a bunch's age, and nothing changes its size.
- **Hauls.** A haul costs one, and takes one whole train, or at the shed, as much of it as is wanted. A decline costs two. An hour gives back two, up to twelve.
- **The tally.** The trucks that ever came equal those on the road, at a dock, filled, missed and declined. No truck is there twice, and none comes back once it's gone. A filled order adds one to the streak, a missed one ends it, a declined one leaves it alone, and the best streak rises to meet it.
- **The clock.** It never goes back. That's also checked on every save.

These are proved too.
- The game's rules accept every legal move, and no other. They play a line to its end, or else refuse it at its first illegal move and leave the game as it was. The reason that they give is true of that move, and for a fetch it's the first true one in the order that NOTES.md gives.
- A delivery reports the truck that got each bunch, and what that truck still wants.
- The moves that were read from a player's line are the ones that are played, once, and the map for the reply is drawn from the yard that was saved. No other command saves anything, not even `try`.
- No line packs a bunch if another line has been played since its player's last map was drawn. A line is only refused for that if it's legal and would pack, and another has been played.
- A bunch is picked at an age of 8 at most. A truck wants two to four bunches, none of them spoiled, and stays 20 to 30 hours.

The proofs have these limits.
- They take Stet's store at its word: that changes run one at a time, that one which fails saves nothing, and that what's saved is read back.
- The rulebook and the code share the tables in src/layout.stet, so a wrong capacity, or a switch that led to the wrong line, would be in both. The model in the tests has its own.
- They cover calls that return. A counter that overflowed would panic, and that change wouldn't be saved.
- They don't cover a damaged save. A game is checked as it's read from disk: its counts must add up, no cable may be overfull, its trucks must be in order, and no bunch may hang twice or be too old.

## What's only tested

- **Reading and wording.** The proofs start from the moves that a line was read as, and end before anything is put into words or drawn. So reading commands and tags, the map, the wording and the news are only tested.
- **Refusals.** It's only tested that a player gets the rules' own reason, and that the server refuses a legal line only because the crew has moved or it can't be saved.
- **Trials and forecasts.** It's only tested that `try` and `forecast` match what would really happen, for the bunches and for the road.
- **Maps.** The proofs count a map when it's drawn. It's only tested that it's then sent, and that it shows all the lines that had been played.
- **Starting.** A new game's opening is only tested, and so is opening a game that was saved before there was a road.
- **The running server.** It's run on a simulated disk and network, to check the limits on a connection, that hours pass, that players who act at once get whole turns, that a confirmed line survives a crash, and that a shutdown leaves no saved line unanswered on a healthy disk.
- **A failing disk.** That a later hour settles an `Unsure:` line is tested in that simulation, and on the built server with syncs and truncations that fail. That script needs strace, and is skipped without it.

Random games against a separate model, with lines of up to 300 moves, also check the moves, the hours and the tally again. To run the proofs and all the tests, use `stet prove` and `stet test --scripts`.
