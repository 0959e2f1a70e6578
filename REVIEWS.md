# Reviews

## 2027-01-06, of 4fa3eb1
**No bug was found.**

### What was tried, on the built server
- 260,000 random lines over 11,000 hours and four seeds, with 178 kills and restarts, against a separate model. The replies, refusals, maps, trials, forecasts, tallies and hourly news all agreed with it, also after tags had started again.
- Odd names, tags, numbers, spaces, bytes and options. Lines of 1,024 and 1,025 bytes, a line that took 25 seconds and one that never ended, 800 lines pasted at once, and an HTTP request.
- 300 players racing to fetch one bunch, a full server, and 43,000 hours beside a player who never read. The server ended that run with 6 MB in memory.
- A disk that failed and recovered, a second server on the same data (also through a link), the data folder replaced while in use, saved files cut short or removed, and the game from before the road.

### For the owner to decide
Each of these was seen. None breaks a written rule, but each could hurt a player.
1. **A crewmate's move can change what my line does.** With seed 1, `fetch 2; push shed` packs 02Lt. If another player's `fetch 1` gets in just before it, the same line packs 01Mt, and that can't be undone. The reply does say which bunch was packed.
2. **`fetch` refuses a train that hangs behind another,** which the ticket doesn't provide for. With seed 1, `fetch 3` gets `No: can't fetch 3, as bunch 2 is in the way. Nothing moved.` This is the open question in NOTES.md. SPEC.md's rule on order supports the refusal.
3. **A stranger can play under anyone's name, and reconnect to escape the limit on lines.** One client that called itself `ann` saved 1,800 lines at about 11,000 a second, and another player got them all as news. NOTES.md accepts this, so it matters only if strangers can reach the port.
4. **A client that sends over 50 lines and hangs up without reading loses the later ones.** Of 80, 51 were played. The others had not been confirmed. A client that keeps reading has all 80 played.
5. **A saved file that loses its tail after a kill opens as an earlier game.** Cutting into the last record of state.1 undid one confirmed haul, with a warning in the server's log and none to players. After a clean stop, the same cut is refused with exit code 4.
