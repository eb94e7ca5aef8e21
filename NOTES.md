# Notes

## Open questions about the spec
SPEC.md is a short brief, so the spells, the treasures and the end of the game are decided here, and README.md gives them. These are the readings that the owner might want otherwise:

- **Is the nest one gathering?** Here it is: each sheet lies inside the one before it. Two sheets never sit side by side inside a third.
- **Is a sheet "contributed" while it's still in a hand?** Here a player sees the sheets that were dealt to them, before and after they go into the book.
- **Is the binding secret too?** Here only what's written on the pages is. Everyone sees whose sheet is where and which was refolded, as they would at a real table.
- **May a spell be cast again?** Here two pages cast together only once. Otherwise the first good spell would be cast on every turn, and nobody would move a sheet.

## Rules that must always hold
1. A sheet's four pages always move together, and no sheet is lost or copied.
2. The pages are always in an order that real nested sheets could have.
3. A spell uses exactly the two pages that face each other at that moment.
4. I see only the pages that I contributed or that have been opened, and nobody else sees mine.
5. A strong spell always frightens the book into moving one sheet, and nothing else does.
6. Every treasure is in exactly one place, and only a spell moves it.
7. Nobody moves out of turn or for me, a refused move costs me nothing, and the game ends.
