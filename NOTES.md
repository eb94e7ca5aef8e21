# Notes

## Open questions about the spec
None.

## Rules that must always hold
1. A sheet's four pages always move together, and no sheet is lost or copied.
2. The pages are always in an order that real nested sheets could have.
3. A spell uses exactly the two pages that face each other at that moment.
4. I see only the pages that I contributed or that have been opened, and nobody else sees mine.
5. A strong spell always frightens the book into moving one sheet, and nothing else does.
6. Every treasure is in exactly one place, and only a spell moves it.
7. Nobody moves out of turn or for me, a refused move costs me nothing, and the game ends.
8. Every game is dealt afresh, and only I am told the key to my seat.
9. A spell does just what its pages say, and what we're told of it is what happened.
10. Nobody can skip me on the strength of time for which they were cut off themselves.
11. A result goes only to a key from that game, and gives away no page, key or seat, of that game or a later one.
12. A computer never cheats. Its choice depends on nothing that a person in its seat couldn't know: not others' unopened pages, the hoard below its top three, or a fright to come. That holds even for telling whether a move would end the game.
13. A computer's unopened pages are as secret as anyone's, even from whoever seated it.
14. A computer makes only moves that a person could, and never for a person who still has their seat.
15. Trying a move changes nothing, and nobody else hears of it.
16. What a try says would happen is what that cast would do, if I made it at that moment.
17. A try tells me nothing that's hidden from me: not others' unopened pages, the hoard below its top three, or a fright to come.
18. A hard computer never passes up a sure ending that it alone would win, and before the last turn never makes one that it would lose.
19. I'm never hung up on for 30 minutes of silence without a warning five minutes before.

## Other rules that a player would notice
SPEC.md is a short brief, so README.md gives the spells, the treasures and the end of the game.

- The nest is one gathering: each sheet lies inside the one before it, and two never sit side by side inside a third.
- A player sees the sheets that were dealt to them, both in their hand and in the book.
- The binding is public. Everyone sees whose sheet is where and which was refolded, and only what's written on the pages is secret.
- Two pages cast together only once.
- Games aren't played for stakes, so a deal comes from one 64-bit seed, by a generator that isn't meant for secrets.
- There are no passwords, and no limit on a client's pace.
- The order of play is drawn at each start. A tie for the highest score is a shared win.
- A spell's targets are chosen before it does anything, and are hit in the order of play, starting from the caster. That decides who gets which treasure.
- Of treasures with equal worth, the first to go is the Moon's, then the Ember's, the Tide's and the Thorn's.
- Wards don't stack, and one is used up only when it saves a treasure. A caster can't rob themselves.
- A page that has been opened stays known wherever its sheet goes. The covers are as secret as any other page.
- Everyone sees the top three treasures of the hoard.
- `try cast` works on anyone's turn, with the asker as the caster. It's refused as `cast` is for an opening that doesn't exist or is spent, and otherwise with `You can only try a cast if you know both of its pages.` unless the asker can read both.
- A tried cast names only the hoard's top three treasures, even when a fourth is the last and could be worked out. Whoever would get a further one has `?` for their score, with no brackets.
- A tried cast says that it would end the game only if it would empty the hoard, and not because it's the last turn.
- Names of rooms and players are 1 to 16 ASCII letters or digits. Case never matters.
- Nobody can join a room during its game, or watch it.
- A player who types `leave` or `quit` during a game is out for good, and their turns are skipped unless a computer stands in. Their sheets and treasures stay in play, and they can still win.
- A player who is cut off during a game gets their seat back with `rejoin` and the key that they were given on joining. That closes their old connection if it's still open. A wrong key closes the connection that sent it. If the game ends before they're back, they lose the seat.
- For ten minutes after a game ends, `rejoin` with the room and key of a player who hadn't left by then gets `Your game in ROOM has ended.` and the ending, from its heading to the winners. That works any number of times, whatever has become of the room. If the key is due several results, it gets the latest, so leaving a later game doesn't cost it an earlier one.
- After a result, a key with no seat is told how to join again. Its connection stays open, in no room, and nobody else hears of it. A key that still has a seat gets that back too, but if the seat is in a new game, the result is left out.
- A game that ends because every person has left counts among the latest 1,000 whose results are kept, with or without computers.
- Nobody's turn runs out by itself. Another player may `skip` someone whose turn has lasted three minutes, or who has been cut off for that long. But nobody may `skip` until three minutes after their own latest `rejoin` that gave a seat back, whether or not the server had noticed the old connection drop. A player who is back no longer counts as cut off, so they get their turn's three minutes.
- A game whose remaining people have all been cut off is kept for ten minutes. Its computers take their turns until a person's comes. When more than 1,000 are in that state, the one that was under way for the shortest time, from its `start` until it was last deserted, is dropped. Of equal ones, it's the one deserted first. A patient stranger can get round that, which the owner accepts.
- Between games, anyone in a room can seat a computer or dismiss one. It counts among the two to four players, is refused as a `join` is, and stays from game to game. Only `Here:` lines and the news of its arrival give its level.
- Whatever follows `dismiss` is taken as a name, so a missing or malformed one is refused as any other name is.
- A computer moves as soon as its turn comes, within 20 ms. There's no `Waiting for` line for it, except under the game's first board. It never passes, and never skips anyone.
- A player's *lead* is their score minus the best of the others'. A cast is *sure* for a computer if it knows both pages, and the spell would hand out nothing from below the hoard's top three treasures.
- An easy computer makes the sure cast that raises its lead most, at the lowest opening of equal ones. If none raises it, it picks evenly among all its possible moves, except sure casts that would lower it. Each sheet at each depth is a move of its own.
- A *sure ending* is a sure cast that empties the hoard, or on turn 36 any sure cast, insert or refold. A hard computer, even as a stand-in, makes one that leaves it the only winner if it can. It makes one that leaves it no share of the win only on turn 36, and only if every move would. It may take a shared win or play on.
- Over 1,000 games, a hard computer wins at least 70% against one easy computer, and 35% against three. A shared win counts as its share.
- During a game, anyone playing can have a computer stand in for a player who has left, once. It plays that seat from its next turn, with its sheets, treasures and ward, and knows the pages that they would. That costs no turn, and restarts nobody's three minutes. Their key stays dead, and the stand-in goes when that game ends.
- Computers have no keys. When no person has a seat any more, the room goes, with its computers, and they don't play on.
- A client that has sent nothing for 25 minutes is warned once, in or out of a room or a game, and nobody else is told. Any line from it, even a blank or refused one, starts the 25 and the 30 minutes afresh, and nothing that the server sends does. If the warning comes late, as after a pause of the server, the hang-up is still five minutes after it.
- A client that's partway through a line isn't warned, since the minute for that line applies instead.
- The server also hangs up on a client that stops for a minute partway through a line, sends a line of over 256 bytes, or falls 64 KB behind in reading.
