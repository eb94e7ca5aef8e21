// Writes the lines that players type, and picks things out of the server's replies.
import ../command { Name }
import ../game { Move }

pub fn move_words(move: Move) -> Text {
  match move {
    :insert(letter, depth) => "insert {letter} {depth + 1}"
    :refold(letter) => "refold {letter}"
    :cast(opening) => "cast {opening}"
    :pass => "pass"
  }
}

// The text from the first `start` to the next `end`, without either.
pub fn between(text: Str, start: Str, end: Str) -> Text {
  (text.cut_text(start).1 else panic("no `{start}` in {text}")).cut_text(end).0
}

// The line that gets a player their seat back, if this reply gave them a seat.
pub fn rejoin_line_in(reply: Str) -> Text? {
  (try reply.cut_text("connect again and type: ").1).cut('\n').0
}

// The key in that line.
pub fn key_in(reply: Str) -> Text? { try (try rejoin_line_in(reply)).cut_last(' ').1 }

// The order of play, if this reply tells of a start.
pub fn order_in(reply: Str) -> List<Name>? {
  names = (try reply.cut_text("The order of play is ").1).cut('.').0
  names.split_text(", ").map(name => Name.of(name) else panic("{name} isn't a name"))
}
