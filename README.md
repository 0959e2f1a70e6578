# The Banana Cableway

A shunting puzzle that never stops. Pickers hang banana bunches on overhead cables, and trucks at the packing shed want particular sizes and ripenesses. Bunches can't pass each other, and a ripe one hastens its neighbors. Everyone who connects joins one crew, on one plantation.

## Running it

    stet build
    tmp/main --listen 127.0.0.1:9000

Connect with any line-by-line client, such as `nc 127.0.0.1 9000`, give a name, and type `help`.

`--hour 20s` sets how long a plantation hour lasts, and `--seed N` decides what a new game brings. The game is saved in the folder that DATA names, or else in data/. There are no passwords, so anyone who can reach the port can play.

## Playing

With `--seed 1`, the game opens like this:

    Hour 10. Hauls: 12 of 12. Orders filled: 0, with 0 in a row.
      east     --08Lg--05Mt--04Mt--03Mt--02Lt-->+
      west     --10Sg--09Lg--07Lg--06Sg--01Mt-- |
             +----------------------------------+
      main   +>---o-----o-----o-----o-----o---->+
             +----------------------------------+
      spur a +>---o-----o-----o-----o----]
      spur b   ---o-----o-----o----]
      spur c   ---o-----o----]
      shed     --[ 2 trucks ]
      Truck 1 leaves in 24h and wants St Sr Mt Lt
      Truck 2 leaves in 27h and wants Mg Mr Lr

Bunches run from left to right, and `o` is room for one more. `02Lt` is bunch 2, which is large (`S`, `M`, `L`) and turning (`g` green, `t` turning, `r` ripe). This packs two bunches for truck 1, and parks two more to ripen for truck 2:

    couple 3 2; feed east; push shed
    couple 5 4; feed; push a

| Command | What it does |
|-|-|
| `feed east`, `feed west` | Hauls a field line's first train onto main |
| `push a`, `b`, `c` or `shed` | Hauls main's first train into a spur, or to the shed |
| `pull a`, `b` or `c` | Hauls the train at a spur's mouth back onto the head of main |
| `set east`, `west`, `a`, `b`, `c` or `shed` | Sets a switch. A plain `feed`, `push` or `pull` follows the switches |
| `couple 7 9` | Makes one train (`==`) of 7, 9 and those between, and parts it from the rest |
| `uncouple 7` | Frees a bunch from both neighbors |
| `feed; push b` | Plays several moves together, or none if one is refused |
| `try feed; push b` | Shows the map and forecast that those moves would give |
| `look`, `l` or an empty line | Shows the map |
| `forecast` or `f` | Shows each bunch's ripeness hour by hour, and how long the trucks stay |
| `tally` | Shows the crew's orders, its best streak and what became of the bunches |
| `news on`, `news off`, `help`, `quit` | News is the lines that begin with `*`. Each reply ends with an empty line |

- **Hauls.** A train of any length takes one haul, and needs room for all of it. The crew gets two hauls an hour, and can save up twelve. Switches and couplings are free.
- **Ripening.** A bunch is turning at age 12, ripe at 24, and spoiled at 36, when it's cut down. Each hour it ages by one, and by one more for each ripe bunch next to it on its cable, coupled or not.
- **Picking.** Each hour the pickers bring a green bunch to one of the field lines, and hang it if there's room.
- **The shed.** A train is unloaded from its head, until a bunch fits no open order. That one stays on main. A bunch goes on the truck that wants it and leaves soonest.
- **Trucks.** One comes each hour if any of the three docks is free. It wants two to four bunches, and waits 20 to 30 hours. It leaves as soon as it's full. If it leaves short, the crew's streak ends.

## What's proved

These hold for every move and every hour of the yard (src/yard.stet, cable.stet, shed.stet and game.stet).
- No move or hour reorders the bunches on a cable, and no cable holds more than its capacity.
- Bunches enter and leave a spur at the same end, so the last one in is the first one out.
- Each bunch that the shed takes closes one open request for its size and ripeness at that moment. The orders ever placed equal those open, filled and missed.
- The number of bunches picked equals those hanging, packed and spoiled.
- A cable's ripening adds one to each bunch's age, and one for each ripe neighbor, and an hour cuts down exactly those that reach 36.
- A line of moves that's refused leaves the game as it was.

That the clock never goes back is checked on every save.

The rest is only tested. Random games against a separate model check that legal moves are accepted, that trains stay whole, the cost in hauls, which truck is served, when trucks leave, that no bunch is counted twice, and that forecasts come true. Other tests cover the commands, the map, the news, players who act at once, and that a confirmed move survives a crash.
