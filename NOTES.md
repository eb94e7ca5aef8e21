# Notes

## Open questions about the spec
None.

## Rules that must always hold
1. A sheet's four pages always move together, in an order that real nested sheets could have, and no sheet is lost or copied.
2. A spell uses exactly the two pages that face each other at that moment. It does just what they say, and what we're told of it is what happened.
3. A strong spell always frightens the book into moving one sheet, and nothing else does.
4. Every treasure is in exactly one place, and only a spell moves it.
5. Nobody learns what's hidden from them: others' unopened pages, the hoard below its top three, or a fright to come. No board, try or result gives those away, and a computer's pages are secret even from whoever seated it.
6. Every game is dealt afresh, and only I am told the key to my seat. A result goes only to a key from that game, and gives away no key or seat, of that game or a later one.
7. Nobody moves out of turn, or for me while I have my seat, not even a computer. A refused move costs me nothing, and the game ends.
8. Nobody can skip me on the strength of time for which they were cut off themselves.
9. Trying a move changes nothing, and nobody else hears of it. What a try says of a cast is what that cast would do, if I made it at that moment.
10. A computer never cheats. It makes only moves that a person could, and its choice depends on nothing that's hidden from its seat, even in telling whether a move would end the game.
11. A hard computer never passes up a sure ending that it alone would win, and before the last turn never makes one that it would lose.
12. I'm never hung up on for 30 minutes of silence without a warning five minutes before.

## Other rules that a player would notice
These are the ones that neither SPEC.md nor README.md gives.

### The book and its spells
- The binding is public. Everyone sees whose sheet is where and which was refolded, and only what's written on the pages is secret.
- A page that has been opened stays known wherever its sheet goes. The covers are as secret as any other page.
- A spell's targets are chosen before it does anything, and are hit in the order of play, starting from the caster. That decides who gets which treasure.
- Of treasures with equal worth, the first to go is the Moon's, then the Ember's, the Tide's and the Thorn's.
- Wards don't stack, and one is used up only when it saves a treasure. A caster can't rob themselves.
- A try is refused as its move would be, except for being out of turn. Failing that, a tried cast of a page that the asker can't read gets `You can only try a cast if you know both of its pages.`
- A tried cast doesn't name a fourth treasure even when it's the last and could be worked out, and a score of `?` has no brackets. It says that it would end the game only if it would empty the hoard, and not because it's the last turn.

### Rooms and seats
- Names of rooms and players are 1 to 16 ASCII letters or digits. Case never matters, even in a key.
- Nobody can join a room during its game, or watch it.
- A player who types `leave` or `quit` during a game is out for good, and their turns are skipped unless a computer stands in. Their sheets and treasures stay in play, and they can still win.
- A `rejoin` that gives a seat back closes the old connection if it's still open, and a wrong key closes the connection that sent it. A player who is still cut off when the game ends loses their seat.
- Nobody's turn runs out by itself. Another player may `skip` someone whose turn has lasted three minutes, or who has been cut off for that long. But nobody may `skip` until three minutes after their own latest `rejoin` that gave a seat back, whether or not the server had noticed the old connection drop. A player who is back no longer counts as cut off, so they get their turn's three minutes.
- In a game whose people are all cut off, computers take their turns until a person's comes. When such a game has to be dropped, its time under way counts from its `start` until it was last deserted, and of equal ones the first deserted goes.

### Results
- A result is `Your game in ROOM has ended.` and the ending, from its heading to the winners. It's for the players who hadn't left by the end, any number of times, whatever has become of the room. A key that's due several gets the latest, so leaving a later game doesn't cost it an earlier one.
- After a result, a key with no seat is told how to join again. Its connection stays open, in no room, and nobody else hears of it. A key that still has a seat gets that back too, but if the seat is in a new game, the result is left out.
- A game that ends because every person has left counts among the latest 1,000 whose results are kept, with or without computers.

### Computers
- Seating a computer is refused as a `join` is. Whatever follows `dismiss` is taken as a name, so a missing or malformed one is refused as any other name is.
- A computer has no key, and only `Here:` lines and the news of its arrival give its level. When no person has a seat any more, the room goes, and its computers don't play on.
- A computer moves as soon as its turn comes, within 20 ms. There's no `Waiting for` line for it, except under the game's first board. It never passes, and never skips anyone.
- Anyone playing can ask for a stand-in, once for each player who has left. It plays that seat from its next turn, with its sheets, treasures and ward, and knows the pages that they would. That costs no turn, and restarts nobody's three minutes. Their key stays dead.
- A player's *lead* is their score minus the best of the others'. A cast is *sure* for a computer if it knows both pages, and the spell would hand out nothing from below the hoard's top three treasures.
- An easy computer makes the sure cast that raises its lead most, at the lowest opening of equal ones. If none raises it, it picks evenly among all its possible moves, except sure casts that would lower it. Each sheet at each depth is a move of its own.
- A *sure ending* is a sure cast that empties the hoard, or on turn 36 any sure cast, insert or refold. It's a *sure win* if it leaves the mover the only winner, and a *sure loss* if it leaves them no share of the win. Rule 11 holds for a hard stand-in too, and on turn 36 a hard computer makes a sure loss only if every move is one. It may take a shared win or play on.
- Over 1,000 games, a hard computer wins at least 70% against one easy computer, and 35% against three. A shared win counts as its share.

### Connections
- A silent client is warned once, in or out of a room or a game, and nobody else is told. Any line from it, even a refused one, starts the 25 and the 30 minutes afresh, and nothing that the server sends does. If the warning comes late, as after a pause of the server, the hang-up is still five minutes after it.
- The server hangs up, with no warning, on a client that stops for a minute partway through a line, sends a line of over 256 bytes, or falls 64 KB behind in reading.
