# The Nervous Spellbook
A card game for two to four, played inside a booklet of folded sheets. This is its server, and any line-by-line TCP client will do for a player.

    stet build
    tmp/main --listen 127.0.0.1:7777

Each player connects, as with `nc 127.0.0.1 7777`, and types `join ROOM NAME`, as in `join den ann`. When everyone is there, anyone types `start`. `help` lists the commands, `rules` explains every page, and a line that begins with `!` is a refusal, which costs nothing.

Games are kept in memory, so a restart ends them. There are no accounts and no encryption, and anyone who can reach the port can join a room that isn't playing.

## The game
Twelve sheets are dealt out equally, and each player's first one starts in the book. A sheet has a target and an effect on its outside, and another pair on its inside. The sheets lie one inside another, so except at the center, a spell takes its target from one sheet and its effect from the next.

    The book, from cover to center: 1:A 2:D 3:B 4:C
                (cover)  |  ?        A cy
      1  A cy         ?  |  ?        D cy
      2  D cy         ?  |  ?        B bob
      3  B bob        ?  |  BOUNTY*  C ann
      4  C ann   caster  |  gift     C ann  spent
      5  C ann  scribe*  |  ?        B bob
      6  B bob        ?  |  ?        D cy
      7  D cy         ?  |  ?        A cy
         A cy         ?  |  (cover)

That's what ann sees. A `*` marks a page that only she knows. On her turn she does one of these:

| Move | What it does |
|-|-|
| `insert F 2` | Slips sheet F from her hand in at depth 2, where depth 1 is the cover |
| `refold C` | Turns sheet C inside out. It can be anyone's |
| `cast 3` | Shows both pages of opening 3 to everyone, and casts them. Two pages can only be cast together once |

`try refold C` or `try insert F 2` shows her the result first.

| Target | Who it names | Effect | What it does |
|-|-|-|-|
| caster | whoever opened the book | gift | The target takes the hoard's top treasure |
| scribe | whoever contributed the left page | ward | The target is spared their next loss |
| next | the player after the caster | fumble | The target's cheapest treasure goes on the hoard |
| rivals | everyone but the caster | filch | The caster takes the target's cheapest treasure |
| leader | everyone with the highest score | BOUNTY | A gift of two treasures |
| laggard | everyone with the lowest score | CURSE | A fumble of the dearest treasure |
| | | PLUNDER | A filch of the dearest treasure |

Any target can meet any effect. Those in capitals are strong, and frighten the book: after the spell, a random sheet bolts to another depth.

The game ends after 36 turns, or when the hoard's 16 treasures are gone. A player scores each treasure's worth, and 2 more for each pair that shares a charm (Moon, Ember, Tide or Thorn). The highest score wins.

## What's proved
- The two pages of each opening are neighbors in the order that you'd read real nested sheets.
- An insert moves one whole sheet from the player's own hand into the book, and a refold turns one whole sheet inside out. Neither does anything else to any sheet.
- A cast's spell is what the two facing pages say, and it opens those two and no others. Then one whole sheet changes its depth if the spell is strong, and none does if it isn't.
- A page gives its words to a viewer exactly when they contributed it or it has been opened. That each connection is sent only its own player's view is only tested.
- Each treasure is always in the hoard, once, or with one player. No move but a cast shifts one, and a spell takes none from a player who isn't among its targets. Working out the targets is only tested.
- A move is accepted only from the seat whose turn it is, and uses up one of at most 36 turns. A refused move changes nothing. That every fair move is accepted is only tested, as is matching a connection to its seat.

## What's only tested
- Whole random games agree with a model that handles a row of paper pages, in which moves are allowed, the order of the pages and who can read each.
- Rewriting the other players' unopened pages changes no board, report or refusal that a player gets in a whole game.
- The deal, each target and effect, the scores and the wording.
- Rooms, keys, skipping, timeouts and players who act at the same moment, on a simulated network, and 50 games at once on a real one.
