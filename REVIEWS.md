# Reviews

## 2027-01-09, at d0e171d
**No bug found.**

### What I tried, on the built server
- 500 whole games of two to four people, against a model written from README.md and NOTES.md, with rejoins along the way. On every turn it checked each player's board, and their `try cast` of every opening. About 111,000 tries were answered, including 2,600 that would empty the hoard and 2,100 scores of `?`. Every reply, announcement and ending matched, and no try changed a board.
- Odd lines: huge, signed and zero-padded numbers, tabs, CR LF, NUL, bytes that aren't UTF-8, lines of 256 and 257 bytes, 2,000 tries in one burst, a half-closed connection and an HTTP request.
- A stranger at a game, 20 connections using one key at once, a leaver's key before and after a stand-in, a shutdown and a restart.
- 24 clients sending 840,000 random commands at once to 60 rooms, with computers, leaves and dropped connections. Nothing panicked.
- 1,500 games on one connection against three hard computers. The slowest reply took 4.5 ms, and the server stayed at 5 MB.
- The limits of one, three and ten minutes, from each side, on the real clock.

I didn't try the 30-minute limit, working out a deal's seed, or reading secrets from how long a reply takes.

### For the owner to decide
README.md or NOTES.md gives each of these, so none counts as a bug. But each could hurt a player.

1. **`try cast` is refused if the asker's board shows a `?` there.** This is the open question in NOTES.md. It was the reply to 72% of my tries of unspent openings, so players will meet it often. I'd keep it, since an answer would show pages that SPEC.md says are secret.
2. **Three minutes offline can cost a player the whole game.** Once one of two people had been cut off that long, the other skipped all their turns and finished the game within a second. Their `rejoin` got only the result.
3. **A stranger can wipe out every kept result, without knowing a room's name.** One connection sent `join z z`, `bot b easy`, `start` and `leave` 1,000 times, in 0.06 s. A player who had been cut off on their game's last turn then got `! That key doesn't fit a seat there. The game may be over.` in place of the result.
4. **A stranger can wipe out a game whose players are all cut off.** I deserted 1,000 games that had each run a little longer than the real one, and its key stopped working. NOTES.md says that the owner accepts this. A person who plays alone is open to it whenever their one connection drops.
5. **Someone who knows a room's name can get a slow reader there disconnected.** I joined and left 100,000 times in 1.3 s, and a waiting player who wasn't reading got `You fell too far behind.`

### What's called proved
I made these slips together in a scratch copy, and all 118 claims were still proved. The committed code has none of them. README.md now says where those proofs stop.

- The replies to `look` and `try` are passed on to everyone at the table, secret pages and all.
- A player who leaves out of turn is marked as cut off, so their key still works.
- A lost connection is handed to the room as a `leave`.
- Every seed is 7, for deals and for computers' moves.
- Easy and hard computers play each other's strategy.

## 2027-01-09, second review, at e8dc5ac
**No bug found.** I looked where the review above didn't, and didn't check what README.md calls proved.

### What I tried, on the built server
- 12,000 whole games in which easy and hard computers stood in for players whose pages I had read, against a model that knew every page. Every move was legal, and the pages on each board, the final scores and the winners matched. Easy made the right cast all 54,000 times that a sure one raised its lead, and otherwise inserted and cast as often as an even pick would.
- The 30-minute limit on the real clock: outside a room, between games and during one. A blank line restarts it, and others' news doesn't. A solo game that it cut off was there 590 s later, and gone at 610 s. Half a line was ended at 60 s despite news arriving, and a line typed at one letter every 50 s was answered.
- `skip` where rules meet, on the real clock: after a stand-in, across a computer's turn, after a leave and after a rejoin.
- The most that this machine allows: 14,936 connections, each playing three computers, in 576 MB. When all but one dropped at once, that one's slowest reply took 0.9 s, and exactly 1,000 games were kept.
- 200,000 rejoins of one seat, with no growth in memory. A rejoin while the old connection was stuck on unread output, whose late `leave` didn't cost the seat. Bad options, and a port that's in use.
- 100 connections playing hard computers as fast as they could. A bystander's `look` took at most 3.5 ms.
- Timing: over 1,500 games, the hidden pages made no difference that I could measure (under 30 ns, about the noise) to a refused `try cast` or to `try refold`.
- Seeds: 200,000 deals over four starts of the server had no deal or key twice.

I didn't try to break the generator, or time a wrong key or a computer's move.

### For the owner to decide
None breaks a rule, but a player could notice each.

1. **Someone who waits 30 minutes for friends loses their seat without warning.** A player joined, typed nothing more, and was hung up on although news was reaching them. Their `rejoin` got `! That key doesn't fit a seat there. The game may be over.`, though no game had begun. Only NOTES.md gives the limit, so players won't know of it.
2. **A hard computer sometimes passes up a certain win, and loses.** That happened 91 times in the 12,000 games. Once, with scores of 8, 21 and its own 23, and one treasure in the hoard, it knew that opening 13 was `laggard | gift`, which would have ended the game at 10, 21 and 23. It refolded a sheet, and lost 19 to 25. It also emptied the hoard while behind, with a round or more to go, 300 times. The ticket lets hard play in any way that meets its win rates.
3. **A stranger can keep everyone else from connecting.** On a server limited to 160 connections, I filled the free ones and sent a blank line on each, which holds it for 30 minutes. A seated player's second connection got `The server is full. Try again later.`, so they couldn't `rejoin` until a connection closed. The listener's documentation says that one Internet address can take only half, but one on a private network can take all.
4. **A pause of the server counts against whoever has the turn.** I suspended it for 183 s, and the other player's `skip` was accepted as soon as it woke. README.md names this gap. It costs one turn.
