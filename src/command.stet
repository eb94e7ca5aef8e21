// Parses the lines that players type.
import ./refusal { Refusal }

// The name of a player or a room. Others see it, so it can't hold anything that passes for the
// server's own words or controls a terminal.
pub type Name = Text
  where 1 <= it.size <= 16 and it.bytes.all(byte => byte is 'a'..='z' | '0'..='9')

pub type Command = blank | join(room: Name, name: Name)

pub fn parse(line: [u8]) -> Command {
  text = line.utf8_lossy().lower_ascii()
  match text.words().list() {
    [] => :blank
    ["join", room, name] => :join(parse_name(room, :join_usage), parse_name(name, :join_usage))
    ["join", ..] => fail Refusal.join_usage
    else => fail Refusal.unknown_command
  }
}

fn parse_name(word: Str, usage: Refusal) -> Name { Name.of(word) else fail usage }

expect parse("  JOIN Den Ann2 ") == :join("den", "ann2")
expect parse("join den") fails :join_usage
expect parse("join den a\u{1b}[2J") fails :join_usage
expect parse("join den abcdefghijklmnopq") fails :join_usage
expect parse([0xff]) fails :unknown_command
