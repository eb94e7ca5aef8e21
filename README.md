# The Nervous Spellbook
A card game for two to four, played inside a booklet of folded sheets. This is its server, and any line-by-line TCP client will do for a player.

    stet build
    tmp/main --listen 127.0.0.1:7777

Each player connects, as with `nc 127.0.0.1 7777`, and types `join ROOM NAME`, as in `join den ann`. When everyone is there, anyone types `start`. `help` lists the commands, `rules` explains every page, and a line that begins with `!` is a refusal, which costs nothing.

A player whose connection drops during a game connects again, and types the `rejoin` line that they were given on joining. For ten minutes after the game ends, that line gets them its result.

The server hangs up on anyone who sends nothing for 30 minutes, and warns them after 25. A blank line is enough to stay connected.

Games and results are kept in memory, so a restart loses them. The server keeps the results of the latest 1,000 games at most. It keeps a game whose players are all cut off for ten minutes, but no more than 1,000 such games, and drops the one that was under way for the shortest time to make room.

The server is for friendly company. It has no accounts, passwords or encryption, and anyone who knows a room's name can sit down there, so pick a name that's hard to guess. A stranger can push out results and deserted games, flood a room, or take every free connection.

## Playing alone
    join den ann
    bot rex easy
    start

`bot NAME easy` or `bot NAME hard` seats a computer, which counts among the two to four players. It stays until someone types `dismiss NAME` between games, or no person is left in the room. During a game, `bot` with the name of a player who has left has a computer play their seat for the rest of that game.

A computer knows only what a person in its seat would. Easy casts the best spell that it's sure of, and otherwise moves at random. Hard also sets up spells, spoils those that others could cast, and weighs the pages that it can't read. If it's sure that a move would end the game with it the only winner, it makes such a move, and before the last turn it never makes one that it's sure would end the game in its defeat.

| One hard computer against | Its wins in 1,000 games |
|-|-|
| one easy computer | 93% |
| three easy computers | 55% |

It had each seat equally often, and a shared win counts as its share. On the built server, three hard computers in a row took 2.0 ms to move, and at most 5.8 ms in 1,000 games.

## The game
Twelve sheets are dealt out equally, and each player's first one starts in the book. A sheet has a target and an effect on its outside, and another pair on its inside. The sheets lie one inside another, so except at the center, a spell takes its target from one sheet and its effect from the next.

    The book, from cover to center: 1:A 2:D 3:B 4:C
                (cover)  |  ?        A cy
      1  A cy         ?  |  ?        D cy
      2  D cy         ?  |  ?        B bob
      3  B bob        ?  |  BOUNTY*  C ann
      4  C ann   caster  |  gift     C ann  spent
      5  C ann  scribe*  |  ?        B bob
      6  B bob        ?  |  ?        D cy
      7  D cy         ?  |  ?        A cy
         A cy         ?  |  (cover)

That's what ann sees. A `*` marks a page that only she knows. On her turn she does one of these:

| Move | What it does |
|-|-|
| `insert F 2` | Slips sheet F from her hand in at depth 2, where depth 1 is the cover |
| `refold C` | Turns sheet C inside out. It can be anyone's |
| `cast 3` | Shows both pages of opening 3 to everyone, and casts them. Two pages can only be cast together once |

`try refold C` or `try insert F 2` shows her the result first. So does `try cast`, for any opening that isn't spent and has no `?` on her board. A try is free, works on anyone's turn, and is told to nobody else. If her opening 5 read `caster* | BOUNTY`, `try cast 5` might get:

    If you did that:
    ann opens the book at 5: caster | BOUNTY
      ann receives the Moon Thimble (1).
      ann receives the Ember Slipper (2).
      The book would shriek, and a sheet would bolt.
    Scores: cy 2, bob 5, ann 8 (+5).

It names only the hoard's top three treasures, as the board does, so a player who would get a further one has `?` for their score.

| Target | Who it names | Effect | What it does |
|-|-|-|-|
| caster | whoever opened the book | gift | The target takes the hoard's top treasure |
| scribe | whoever contributed the left page | ward | The target is spared their next loss |
| next | the player after the caster | fumble | The target's cheapest treasure goes on the hoard |
| rivals | everyone but the caster | filch | The caster takes the target's cheapest treasure |
| leader | everyone with the highest score | BOUNTY | A gift of two treasures |
| laggard | everyone with the lowest score | CURSE | A fumble of the dearest treasure |
| | | PLUNDER | A filch of the dearest treasure |

Any target can meet any effect. Those in capitals are strong, and frighten the book: after the spell, a random sheet bolts to another depth.

The game ends after 36 turns, or when the hoard's 16 treasures are gone. A player scores each treasure's worth, and 2 more for each pair that shares a charm (Moon, Ember, Tide or Thorn). The highest score wins.

## What's proved
The proofs are about games and rooms, and don't rule out a panic. These jobs, which many of the rules rely on, are only tested:
- Reading a typed line, and passing it or a lost connection to the right room.
- Drawing the board correctly, wording each message, and sending it to the right players and no others.
- Marking a player as having left when they type `leave` or `quit`.
- Clearing away a game whose players are all cut off, which costs them their seats.

**The book**
- Each of the twelve sheets is always in the book or in a hand, once, with its own four pages. They're dealt around the table, unopened.
- The two pages of each opening are neighbors in the order that you'd read real nested sheets.
- An insert moves one whole sheet from the player's own hand into the book, and a refold turns one whole sheet inside out. Neither does anything else to any sheet.
- A cast's spell is what the two facing pages say, and it opens those two and no others. Then one whole sheet changes its depth if the spell is strong, and none does if it isn't.

**Spells** (src/spell_rules.stet)
- Each treasure is always in the hoard, once, or with one player. No move but a cast shifts one.
- A spell hits exactly the players that the table above names, in the order of play from the caster, and does to each what its effect says: which treasures move, how many, where to, and when a ward saves one.
- A treasure comes to a player only as a gift or bounty that names them, or as their own filch or plunder. A spell takes none from a bystander or a warded player, and never two from anyone.
- The report of a move says what happened, and no treasure or ward changes without being in it.
- A score is the worth of a player's treasures and 2 for each pair. Each treasure's worth and charm, and announcing the winner, are only tested.

**Secrets** (src/secrets.stet)
- A player may read a page exactly when they contributed it or it has been opened.
- A player's board, hand and replies to `try`, even refusals, are the same whatever is on the pages that they may not read.
- Whether a move is refused, and why, doesn't depend on those pages either. Nor does its report, except that a cast shows its own two.
- Pages are read only to draw a board or hand, answer a `try`, cast a spell or choose a computer's move.
- That a player's board and replies reach nobody else, and that no other message gives a page away, are only tested. Nothing checks whether the time that a reply takes gives one away.

**Trying a cast** (src/forecast.stet)
- The game gives a player a forecast, which says what a cast would do, exactly when the opening exists, isn't spent, and has two pages that they may read, whoever's turn it is.
- If they had the turn and made that cast, it would be accepted and do what was foretold: the same spell, the same hits in the same order, the same scores, and the hoard emptied or not. A forecast leaves out only the fright, any treasure from below the top three, and the new score of whoever gets one.
- The order of the hoard below its top three changes nothing in a spell's forecast (src/buried.stet), and the frights to come change nothing in the reply to a `try`.
- That the forecast is made with the asker as the caster, and which refusal they get, are only tested.

**Turns**
- The game accepts a move exactly when it's that seat's turn, the game isn't over and the move is possible, which a second cast of the same two pages never is. It uses up one of at most 36 turns. That a room hands each move to its game, and plays on from there, is only tested.
- A refused move, a `look` and a `try` change nothing in the room.
- A room makes a person's move only when their connection asks for it, and otherwise only passes for one who has left or is skipped. A skip needs three minutes since the turn began or the player was cut off. Noting those two times is only tested.
- A skip also needs three minutes since the asker's own latest `rejoin`, which no other player's `rejoin` changes. The server can't see an outage that a connection survives, so that counts as waiting.
- While a game goes on, each player keeps their seat and their key, even if they're cut off or skipped. `rejoin` gives the seat back for that key, unless they've left, and for no other key.
- A room never deals again during a game, or ends one early.

**Results**
- A room makes a result when its game ends, and only then. It's for the keys of exactly the people who hadn't left.
- A result is found only with its room's name and one of those keys, and only for ten minutes. Noting when the game ended, keeping its result, and giving the latest one to a `rejoin` are only tested.

**Computers**
- A computer's choice doesn't depend on others' unopened pages, the hoard below its top three, or the frights to come (src/secrets.stet). Its random choices come from a seed of its own. That the seed is fresh for each move isn't proved.
- Its choice is a move that a person in its seat could make, and never a pass. The room makes just that move, as long as a person has a seat, and after that only passes. That it plays at the level asked for is only tested.
- If any move is a sure ending that a hard computer alone would win, it chooses such a move. Before turn 36, it never chooses a sure ending that leaves it without a share of the win (src/sure_endings.stet). A sure ending is a move that ends the game: an insert, a refold, or a cast whose pages it knows and that hands out nothing from below the hoard's top three.
- No move, `start` or `leave` ends with a game waiting for a computer.
- During a game, a computer gets a seat only by a `bot` that names a player who has left, and no key gets that seat back. `dismiss` never removes a person.
- The proofs under Secrets cover a computer's pages as they do anyone's. Its moves can hint at them, as a person's can.

## What's only tested
- Whole random games agree with a model that handles a row of paper pages, in which moves are allowed, the order of the pages and who can read each.
- Over whole games between people, with moves out of turn, previews, skips and rejoins, each connection is sent its own player's view, and no other player's key. Each step is taken again with the recipient's hidden pages rewritten, and has to send them the same text (src/evening.tests).
- The reply to `try cast` is the real cast's announcement, reworded by a plain model, for every seat and opening in random games, and for every spell as the hoard runs out. It's the same when all that's hidden from the asker is changed (src/trying.tests).
- Over many short games in one room, every `rejoin` and `skip` is told what a plain model says, and a result is the ending and nothing more (src/absences.tests).
- As people, computers and stand-ins come and go, each connection is sent exactly what a plain model says (src/company.tests).
- Easy's choices are those that a plain model allows, and are about equally likely (src/easy.tests). Hard wins at least 70% of 1,000 games against one easy computer, and 35% against three (src/computer.tests). The test of their speed only looks at the median.
- In 1,800 drawn endgames, hard's choice follows the two rules about sure endings, and is the same when all that's hidden from it is changed (src/endings.tests).
- Wherever a client is and whatever news it's sent, it's warned once after 25 silent minutes and hung up on five minutes later, even if the warning came late (src/main.tests).
- Among thousands of games that are deserted, rejoined and left to expire, those that are kept are the ones that a plain model keeps (src/lobby.tests).
- Every deal has the whole deck, any page or treasure can be anywhere, and each order of play is about equally likely. No two of 2,000 rooms get the same deal or key. A game's deal and frights come from a fresh 64-bit seed, by a generator that isn't cryptographic, and nothing checks how hard that is to work out.
- The wording, and that a game goes on to its end when players leave.
- Rooms, timeouts, limits and players who act at the same moment, on a simulated network, and 50 games at once on a real one.
