# Reviews

## 2027-01-09, at d0e171d
**No bug found.**

### What I tried, on the built server
- 500 whole games of two to four people, against a model written from README.md and NOTES.md, with rejoins along the way. On every turn it checked each player's board, and their `try cast` of every opening. About 111,000 tries were answered, including 2,600 that would empty the hoard and 2,100 scores of `?`. Every reply, announcement and ending matched, and no try changed a board.
- Odd lines: huge, signed and zero-padded numbers, tabs, CR LF, NUL, bytes that aren't UTF-8, lines of 256 and 257 bytes, 2,000 tries in one burst, a half-closed connection and an HTTP request.
- A stranger at a game, 20 connections using one key at once, a leaver's key before and after a stand-in, a shutdown and a restart.
- 24 clients sending 840,000 random commands at once to 60 rooms, with computers, leaves and dropped connections. Nothing panicked.
- 1,500 games on one connection against three hard computers. The slowest reply took 4.5 ms, and the server stayed at 5 MB.
- The limits of one, three and ten minutes, from each side, on the real clock.

I didn't try the 30-minute limit, working out a deal's seed, or reading secrets from how long a reply takes.

### For the owner to decide
README.md or NOTES.md gives each of these, so none counts as a bug. But each could hurt a player.

1. **`try cast` is refused if the asker's board shows a `?` there.** This is the open question in NOTES.md. It was the reply to 72% of my tries of unspent openings, so players will meet it often. I'd keep it, since an answer would show pages that SPEC.md says are secret.
2. **Three minutes offline can cost a player the whole game.** Once one of two people had been cut off that long, the other skipped all their turns and finished the game within a second. Their `rejoin` got only the result.
3. **A stranger can wipe out every kept result, without knowing a room's name.** One connection sent `join z z`, `bot b easy`, `start` and `leave` 1,000 times, in 0.06 s. A player who had been cut off on their game's last turn then got `! That key doesn't fit a seat there. The game may be over.` in place of the result.
4. **A stranger can wipe out a game whose players are all cut off.** I deserted 1,000 games that had each run a little longer than the real one, and its key stopped working. NOTES.md says that the owner accepts this. A person who plays alone is open to it whenever their one connection drops.
5. **Someone who knows a room's name can get a slow reader there disconnected.** I joined and left 100,000 times in 1.3 s, and a waiting player who wasn't reading got `You fell too far behind.`

### What's called proved
I made these slips together in a scratch copy, and all 118 claims were still proved. The committed code has none of them. README.md now says where those proofs stop.

- The replies to `look` and `try` are passed on to everyone at the table, secret pages and all.
- A player who leaves out of turn is marked as cut off, so their key still works.
- A lost connection is handed to the room as a `leave`.
- Every seed is 7, for deals and for computers' moves.
- Easy and hard computers play each other's strategy.
