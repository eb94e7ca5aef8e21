# The Nervous Spellbook
The Nervous Spellbook is a card game for two to four players, played inside a booklet of folded sheets. Wherever the book opens, the two facing pages make a spell, so moving one sheet rewrites several spells. You know the pages that you contributed, and try to line them up to win treasures.

This program is the game's server. Friends can play on it together, or you can play against the computer, with any client that sends lines over TCP, such as `nc`.

## A first game
Build the server and start it:

    stet build
    tmp/main --listen 127.0.0.1:7777

In another terminal, connect with `nc 127.0.0.1 7777`. Then type the four lines that are marked with `>`, without the mark. They seat you as ann in a room called den, seat a computer called rex, start the game and make a move.

    The Nervous Spellbook rustles. Type join ROOM NAME to play, or rules, or help.
    > join den ann
    If you're cut off during a game, connect again and type: rejoin den 97c149383dc43755c2d2b00dc1fd2fcd
    ann sits down. Here: ann. A game needs 2 to 4.
    > bot rex easy
    rex (easy) sits down. Here: ann, rex (easy). Type start when you're all here.
    > start
    The candle is lit. The order of play is ann, rex.

    -- Turn 1 of 36 --
      ann  0
      rex  0
    The hoard has 16. From the top: Tide Button (1), Thorn Crown (5), Thorn Comb (1)
    The book, from cover to center: 1:A 2:B
                (cover)  |  CURSE*    A ann
      1  A ann  leader*  |  ?         B rex
      2  B rex        ?  |  ?         B rex
      3  B rex        ?  |  PLUNDER*  A ann
         A ann  scribe*  |  (cover)
    Your hand:
      C  outside: rivals* | gift*     inside: laggard* | gift*
      E  outside: laggard* | fumble*  inside: scribe* | filch*
      G  outside: next* | fumble*     inside: caster* | fumble*
      I  outside: leader* | gift*     inside: caster* | BOUNTY*
      K  outside: rivals* | gift*     inside: caster* | gift*
    Your turn: insert SHEET DEPTH, refold SHEET or cast OPENING.
    > refold A
    ann refolds sheet A inside out.
    rex slips sheet D in at depth 2.

The board for your next turn follows. Every deal is different, so your key, the pages, the hoard and rex's move won't be the ones above. The order of play is drawn too. If rex is first, your sheets are B, D, F and so on, and rex moves before you're asked to. `refold A` works in every deal.

To play with friends, have each of them connect and `join` the same room under a name of their own. Anyone can then type `start`. `help` lists the commands, `rules` explains every page, and `look` shows the board again. A reply that begins with `!` is a refusal, which doesn't cost you your turn.

## The rules
Twelve sheets are dealt out equally, and each player's first one starts in the book. A sheet has a target and an effect on its outside, and another pair on its inside. Each sheet lies inside the one before it, so except at the center, a spell takes its target from one sheet and its effect from the next.

Each numbered row of the board is an opening, and says whose sheets its two pages are on. You can read your own pages, and any that have been opened. A `*` marks a page that only you know, and a `?` is one that you can't read. On your turn, you make one of three moves:

| Move | What it does |
|-|-|
| `insert C 2` | It slips sheet C from your hand in at depth 2, where depth 1 is the cover. |
| `refold A` | It turns sheet A inside out. The sheet can be anyone's. |
| `cast 3` | It opens both pages of opening 3 to everyone, and casts their spell. That pair is then spent, and can't be cast together again. |

| Target | Who it names | Effect | What it does |
|-|-|-|-|
| caster | whoever opened the book | gift | The target takes the hoard's top treasure. |
| scribe | whoever contributed the left page | ward | The target is spared their next loss. |
| next | the player after the caster | fumble | The target's cheapest treasure goes on the hoard. |
| rivals | everyone but the caster | filch | The caster takes the target's cheapest treasure. |
| leader | everyone with the highest score | BOUNTY | It's a gift of two treasures. |
| laggard | everyone with the lowest score | CURSE | It's a fumble of the dearest treasure. |
| | | PLUNDER | It's a filch of the dearest treasure. |

Any target can meet any effect. The effects in capitals are strong, and frighten the book: after the spell, a random sheet bolts to another depth.

The game ends after 36 turns, or when the hoard's 16 treasures are gone. You score each treasure's worth, and 2 more for each pair that shares a charm (Moon, Ember, Tide or Thorn). The highest score wins, and a tie is a shared win.

### Trying a move
Put `try` before a move to see what it would do if you made it now. A try is free, works on anyone's turn, and is told to nobody else. `try insert C 2` and `try refold A` show the book as they would leave it. `try cast` works for any opening that isn't spent and has no `?` on your board. If opening 5 read `caster* | BOUNTY`, `try cast 5` might get:

    If you did that:
    ann opens the book at 5: caster | BOUNTY
      ann receives the Moon Thimble (1).
      ann receives the Ember Slipper (2).
      The book would shriek, and a sheet would bolt.
    Scores: ann 8 (+5), rex 5.

A try names only the hoard's top three treasures, which everyone sees on the board. A player who would get a further one has `?` for their score.

### Computer players
Between games, anyone in a room can seat a computer with `bot NAME easy` or `bot NAME hard`. It counts among the two to four players, and stays until someone types `dismiss NAME` between games, or no person has a seat in the room. During a game, `bot` with the name of a player who has left has a computer play their seat for the rest of that game.

A computer knows only what a person in its seat would. An easy one casts the best spell that it's sure of, and otherwise moves at random. A hard one also sets up spells, spoils those that others could cast, and weighs the pages that it can't read. In 1,000 games each, a hard computer won 93% against one easy computer, and 55% against three.

## Connections and limits
If your connection drops during a game, connect again and type the `rejoin` line that you were given on joining. For ten minutes after the game ends, that line gets you its result. If a player keeps you waiting for three minutes, you can `skip` their turn.

The server hangs up on anyone who sends nothing for 30 minutes, and warns them after 25. A blank line is enough to stay connected.

Games and results are kept in memory, so a restart loses them. The server keeps the results of the latest 1,000 games at most. It keeps a game whose people are all cut off for ten minutes, but no more than 1,000 such games, and drops the one that was under way for the shortest time to make room.

The server is for friendly company. It has no accounts, passwords or encryption, and anyone who knows a room's name can sit down there, so pick a name that's hard to guess. A stranger can push out results and deserted games, flood a room, or take every free connection. A deal comes from one 64-bit seed, by a generator that isn't cryptographic, so don't play for stakes.

## What's proved
`stet prove` proves these rules of any game and any room, for every call that doesn't panic.

- **The book.** Each sheet is always in the book or in a hand, once, with its own four pages, and pages face each other as real nested sheets would. A cast uses and opens just the two facing pages. One sheet then changes its depth if the spell is strong, and none does otherwise.
- **Spells.** Each treasure is always in one place, and only a cast moves it. A spell does what the table above says, to just the players that it names.
- **Secrets.** The board, the hand and the reply to `try` that a room makes for a player are the same whatever is on the pages that they may not read.
- **Tries.** A try changes nothing in the room. What the game foretells of a cast is what that cast would do, and doesn't depend on the order of the hoard below its top three.
- **Turns.** A game accepts only a possible move from the player whose turn it is, and at most 36 of them. A refused move changes nothing. A room makes no move for a person that their connection didn't ask for, except to pass when they've left or are skipped.
- **Keys.** A room gives a seat back only for that seat's key. A result can be found only with the key of a person who stayed in that game.
- **Computers.** A computer chooses a move that a person could make, and its choice doesn't depend on others' unopened pages, the hoard below its top three or the frights to come. A hard one takes any sure win, and makes no sure loss before the last turn. NOTES.md defines those two.

## What's only tested
`stet test --scripts` checks the rest, by examples, by random games against plain models, and on simulated and real networks. The proved rules rely on some of these jobs.

- The server reads each line, passes it to the right room and game, answers a try with the asker as the mover, and sends each reply to the right players, with nobody else's pages or key.
- Boards and messages are worded correctly, each treasure has the right worth and charm, and the right winners are announced.
- Leaving, being cut off and rejoining are noted, results are kept, deserted games are cleared away, and the limits on time and size hold.
- Deals, keys and the order of play are fresh for each game or seat.
- An easy computer chooses as described, a hard one wins often enough, each plays at the level that was asked for, and they usually move within 20 ms.

Nothing checks whether the time that a reply takes gives a page away, or how hard it is to work out a deal's seed.
