// Puts a game into words. `names` has the players' names by seat.
import unicode
import ./book { Book, Spell }
import ./command { Name }
import ./forecast { CastForecast, Forecast, Score }
import ./game { Casting, Event, Game, max_turns }
import ./magic { Fortunes, Hit }
import ./page { Effect, Page, Seat, Target }
import ./sheet { Face, Sheet }
import ./treasury { Treasure, visible_treasures }

const treasures_per_line = 3

pub fn columns(rows: [List<Text>], alignments: [unicode.Align] = []) -> Text {
  unicode.format_table(rows, alignments).lines().map(line => "  {line}\n").join("")
}

pub fn effect_word(effect: Effect) -> Text {
  if effect.is_strong { effect.name.upper_ascii() } else { effect.name }
}

fn treasure_words(treasure: Treasure) -> Text { "{treasure.title} ({treasure.worth})" }

// ## What one player sees

fn secret_mark<Words>(page: Page<Words>) -> Str {
  if page.is_opened { "" } else { "*" }
}

fn left_words(page: Page<Target>, viewer: Seat) -> Text {
  target = page.seen_by(viewer) else return "?"
  "{target.name}{secret_mark(page)}"
}

fn right_words(page: Page<Effect>, viewer: Seat) -> Text {
  effect = page.seen_by(viewer) else return "?"
  "{effect_word(effect)}{secret_mark(page)}"
}

fn sheet_label<Words>(page: Page<Words>, names: [Name]) -> Text {
  "{page.id.sheet} {names[page.scribe]}"
}

fn opening_row(book: Book, number: Int, names: [Name], viewer: Seat) -> List<Text> {
  opening = book.opening(number)
  [
    "{number}",
    sheet_label(opening.left, names),
    left_words(opening.left, viewer),
    "|",
    right_words(opening.right, viewer),
    sheet_label(opening.right, names),
    if book.is_spent(number) { "spent" } else { "" },
  ]
}

// Every page in reading order, with a row for each opening and each cover.
pub fn pages(book: Book, names: [Name], viewer: Seat) -> Text {
  Face { left: back, right: front } = book.sheets[0].outside
  var rows = List.filled_by(book.last_opening(), i => opening_row(book, i + 1, names, viewer))
  rows.insert(0, ["", "", "(cover)", "|", right_words(front, viewer), sheet_label(front, names)])
  rows.push(["", sheet_label(back, names), left_words(back, viewer), "|", "(cover)"])
  nest = List.filled_by(book.sheets.size, depth => "{depth + 1}:{book.sheets[depth].letter}")
  "The book, from cover to center: {nest.join(" ")}\n" + columns(rows, [:right, :left, :right])
}

fn hand_row(sheet: Sheet, viewer: Seat) -> List<Text> {
  [
    "{sheet.letter}",
    "outside: {face_words(sheet.outside, viewer)}",
    "inside: {face_words(sheet.inside, viewer)}",
  ]
}

fn hand(loose: [Sheet], viewer: Seat) -> Text {
  rows = loose.filter(sheet => sheet.scribe == viewer).map(sheet => hand_row(sheet, viewer))
  if rows.is_empty() { "Your hand is empty.\n" } else { "Your hand:\n" + columns(rows) }
}

fn face_words(face: Face, viewer: Seat) -> Text {
  "{left_words(face.left, viewer)} | {right_words(face.right, viewer)}"
}

pub fn board(game: Game, names: [Name], viewer: Seat) -> Text {
  "\n-- Turn {game.turns_taken + 1} of {max_turns} --\n"
    + standings(game.fortunes, names)
    + hoard(game.fortunes.treasury.hoard)
    + pages(game.book, names, viewer)
    + hand(game.loose, viewer)
}

pub fn forecast_words(forecast: Forecast, names: [Name], viewer: Seat) -> Text {
  "If you did that:\n" + match forecast {
    :book(book) => pages(book, names, viewer)
    :cast(opening, foretold) => cast_forecast_words(foretold, opening, names, viewer)
  }
}

fn cast_forecast_words(forecast: CastForecast, opening: Int, names: [Name], caster: Seat) -> Text {
  var text = spell_line(forecast.spell, opening, names[caster])
  for foreseen in forecast.hits {
    text.add(match foreseen {
      :known(hit) => "  {hit_words(hit, names, caster)}\n"
      :blind_gift(seat) => "  {names[seat]} receives a treasure.\n"
    })
  }

  if forecast.spell.effect.is_strong {
    text.add("  The book would shriek, and a sheet would bolt.\n")
  }

  scores = List.filled_by(names.size, seat => "{names[seat]} {score_words(forecast.scores[seat])}")
  text.add("Scores: {scores.join(", ")}.\n")
  if forecast.empties_hoard { text.add("That would empty the hoard, and end the game.\n") }
  text
}

fn score_words(score: Score) -> Text {
  after = score.after else return "?"
  change = after - score.now
  if change == 0 {
    "{after}"
  } else if change > 0 {
    "{after} (+{change})"
  } else {
    "{after} ({change})"
  }
}

// ## What everyone sees

fn standings(fortunes: Fortunes, names: [Name]) -> Text {
  var rows = List<List<Text>>()
  for seat, name in names {
    var label = if fortunes.warded.has(seat) { "{name} (warded)" } else { "{name}" }
    var score = "{fortunes.treasury.score(seat)}"
    held = fortunes.treasury.held_by(seat).map(treasure_words)
    if held.is_empty() { rows.push([label, score]) }
    for few in held.chunks(treasures_per_line) {
      rows.push([replace(edit label, ""), replace(edit score, ""), few.join(", ")])
    }
  }

  columns(rows, [:left, :right])
}

fn hoard(treasures: [Treasure]) -> Text {
  top = treasures.last_items(visible_treasures).reversed().map(treasure_words)
  "The hoard has {treasures.size}. From the top: {top.join(", ")}\n"
}

pub fn narration(event: Event, names: [Name], mover: Seat) -> Text {
  name = names[mover]
  match event {
    :inserted(letter, depth) => "{name} slips sheet {letter} in at depth {depth + 1}.\n"
    :refolded(letter) => "{name} refolds sheet {letter} inside out.\n"
    :cast(casting) => casting_words(casting, names, mover)
    :passed => "{name}'s turn is skipped.\n"
  }
}

fn spell_line(spell: Spell, opening: Int, caster: Name) -> Text {
  "{caster} opens the book at {opening}: {spell.target.name} | {effect_word(spell.effect)}\n"
}

fn casting_words(casting: Casting, names: [Name], caster: Seat) -> Text {
  var text = spell_line(casting.spell, casting.opening, names[caster])
  for hit in casting.hits { text.add("  {hit_words(hit, names, caster)}\n") }
  if casting.fright is some(fright) {
    text.add("  The book shrieks! Sheet {fright.letter} bolts ")
    text.add("from depth {fright.from + 1} to depth {fright.to + 1}.\n")
  }

  text
}

fn hit_words(hit: Hit, names: [Name], caster: Seat) -> Text {
  name = names[hit.seat]
  match hit.outcome {
    :gained(treasure) => "{name} receives the {treasure_words(treasure)}."
    :dropped(treasure) => "{name} loses the {treasure_words(treasure)} to the hoard."
    :robbed(treasure) => "{names[caster]} takes the {treasure_words(treasure)} from {name}."
    :warded => "A ward shimmers around {name}."
    :ward_broke => "{name}'s ward takes the blow, and shatters."
    :untouched => "The spell fizzles on {name}."
  }
}

pub fn ending(fortunes: Fortunes, names: [Name]) -> Text {
  var winners = List<Text>()
  for seat, name in names {
    if fortunes.is_leader(seat) { winners.push(name) }
  }

  cause = if fortunes.treasury.hoard.is_empty() {
    "The hoard is empty"
  } else {
    "The candle is out"
  }

  verdict = if winners.size == 1 { "wins" } else { "share the win" }
  "-- {cause}, and the book snaps shut --\n"
    + standings(fortunes, names)
    + "{winners.join(" and ")} {verdict}!\n"
}
