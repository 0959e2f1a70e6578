# Reviews

## 2027-01-06, of 4fa3eb1
**No bug was found.**

### What was tried, on the built server
- 260,000 random lines over 11,000 hours and four seeds, with 178 kills and restarts, against a separate model. The replies, refusals, maps, trials, forecasts, tallies and hourly news all agreed with it, also after tags had started again.
- Odd names, tags, numbers, spaces, bytes and options. Lines of 1,024 and 1,025 bytes, a line that took 25 seconds and one that never ended, 800 lines pasted at once, and an HTTP request.
- 300 players racing to fetch one bunch, a full server, and 43,000 hours beside a player who never read. The server ended that run with 6 MB in memory.
- A disk that failed and recovered, a second server on the same data (also through a link), the data folder replaced while in use, saved files cut short or removed, and the game from before the road.

### For the owner to decide
Each of these was seen. None breaks a written rule, but each could hurt a player.
1. **A crewmate's move can change what my line does.** With seed 1, `fetch 2; push shed` packs 02Lt. If another player's `fetch 1` gets in just before it, the same line packs 01Mt, and that can't be undone. The reply does say which bunch was packed.
2. **`fetch` refuses a train that hangs behind another,** which the ticket doesn't provide for. With seed 1, `fetch 3` gets `No: can't fetch 3, as bunch 2 is in the way. Nothing moved.` This is the open question in NOTES.md. SPEC.md's rule on order supports the refusal.
3. **A stranger can play under anyone's name, and reconnect to escape the limit on lines.** One client that called itself `ann` saved 1,800 lines at about 11,000 a second, and another player got them all as news. NOTES.md accepts this, so it matters only if strangers can reach the port.
4. **A client that sends over 50 lines and hangs up without reading loses the later ones.** Of 80, 51 were played. The others had not been confirmed. A client that keeps reading has all 80 played.
5. **A saved file that loses its tail after a kill opens as an earlier game.** Cutting into the last record of state.1 undid one confirmed haul, with a warning in the server's log and none to players. After a clean stop, the same cut is refused with exit code 4.

## 2027-01-06, a second review, of e6034b0
**No bug was found.**

### What was tried, on the built server
- **Older programs.** 10,800 lines on 60 seeds got the same replies from the program before `fetch` as from this one. 40 games that were played on that program or on the one before the road, and then killed or stopped, opened as they were. Going back to the older program never harmed a save.
- **The crew's news.** 20 players made 3,300 moves at once while hours passed. Each heard the same history as a watcher, with their own replies in the right places. A player who lagged behind a flood of 150,000 lines was told that they had missed some.
- **Restarts while busy.** 300 kills and stops, as six players raced the clock, lost none of 10,800 confirmed declines, and no hour that a player had seen. After each of 200 kills in the first 20 ms of a first start, the right new game opened.
- **A disk that fails now and then,** and a sync that took 12 seconds. The news told of just the confirmed moves, and carried on afterward.
- **Connections.** A player who was silent for over five minutes, a late name and none, a line typed a letter at a time while news came, 800 long lines pasted at once, a client that closes only its sending side, lines after `quit`, CRLF at the limit of 1,024 bytes, and IPv6.
- The largest and smallest seeds, hours from `1us` to `100000d`, and a server that was suspended for 70 seconds.

### For the owner to decide
These are beside the five above. Each was seen, and none clearly breaks a written rule.
1. **After `Unsure:`, looking doesn't always settle it,** although the reply says to look. With seed 1, and a disk on which both syncs and truncations fail, `fetch 2; push shed` gets `Unsure:`, and `look` shows 12 hauls. If the server is stopped or killed before the disk recovers, it starts again with that line played, and 10 hauls. If the disk recovers first, or only syncs fail, `look` was right.
2. **A crew can't always stop without a miss,** as README.md and `help` suggest. A docked truck can't be declined, and its order may be impossible. With seed 12517, truck 1 wants `St Sr Mt`, and the seed brings no small bunch before it leaves. NOTES.md says that some orders can't be filled, but players aren't told.
3. **The time limits close a connection without a word.** That's so after five minutes without a name, and 30 seconds into a line, which a player could reach with a client that sends each key as it's typed. A line that's too long does get a reason.
4. **A player who stops reading for long is cut off, and isn't told that they missed news.** The server library resets the connection once its buffers have been full for 60 seconds. It took a flood or very short hours to fill them. One client with a 2 KB buffer was reset after a pause of only 45 seconds, and three more tries didn't repeat that.
