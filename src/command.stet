// Parses the lines that players type.
import ./computer { Level }
import ./game { Move }
import ./refusal { Refusal }

// The name of a player or a room. Others see it, so it can't hold anything that passes for the
// server's own words or controls a terminal.
pub type Name = Text
  where 1 <= it.size <= 16 and it.bytes.all(byte => byte is 'a'..='z' | '0'..='9')

pub type Command =
  | blank
  | help
  | rules
  | quit
  | join(room: Name, name: Name)
  | rejoin(room: Name, key: Text)
  | leave
  | act(Action)

// What a player can do inside a room.
pub type Action =
  | start
  | look
  | skip
  | play(Move)
  | forecast(Move)  // Players type `try`, which is a reserved word here.
  | bot(Name, Level)
  | dismiss(name: Text)

pub fn parse(line: [u8]) -> Command {
  text = line.utf8_lossy().lower_ascii()
  words = text.words().list()
  match words {
    [] => :blank
    ["join", room, name] => :join(parse_name(room, :join_usage), parse_name(name, :join_usage))
    ["join", ..] => fail Refusal.join_usage
    ["rejoin", room, key] => :rejoin(parse_name(room, :rejoin_usage), key)
    ["rejoin", ..] => fail Refusal.rejoin_usage
    ["help"] => :help
    ["rules"] => :rules
    ["quit"] => :quit
    ["leave"] => :leave
    ["start"] => :act(:start)
    ["skip"] => :act(:skip)
    ["look"] => :act(:look)
    ["bot", name, level] =>
      :act(:bot(parse_name(name, :bot_usage), Level.from_name(level) else fail Refusal.bot_usage))
    ["bot", ..] => fail Refusal.bot_usage
    ["dismiss", ..] => :act(:dismiss(words[1..].join(" ")))
    ["insert" | "refold" | "cast", ..] =>
      :act(:play(parse_move(words) else fail Refusal.move_usage))
    ["try", ..] => :act(:forecast(parse_move(words[1..]) else fail Refusal.try_usage))
    else => fail Refusal.unknown_command
  }
}

// Players count depths from 1.
fn parse_move(words: [Str]) -> Move? {
  match words {
    ["insert", sheet, depth] => :insert(try parse_letter(sheet), try depth.parse_digits(10) - 1)
    ["refold", sheet] => :refold(try parse_letter(sheet))
    ["cast", opening] => :cast(try opening.parse_digits(10))
    else => none
  }
}

fn parse_letter(word: Str) -> Char? {
  [letter] = word.upper_ascii().char_list() else return none
  letter
}

fn parse_name(word: Str, usage: Refusal) -> Name { Name.of(word) else fail usage }

expect parse("  JOIN Den Ann2 ") == :join("den", "ann2")
expect parse("join den") fails :join_usage
expect parse("join den a\u{1b}[2J") fails :join_usage
expect parse("join den abcdefghijklmnopq") fails :join_usage
expect parse([0xff]) fails :unknown_command
expect parse("insert c 1") == :act(:play(:insert('C', 0)))
expect parse("Refold B") == :act(:play(:refold('B')))
expect parse("cast 12") == :act(:play(:cast(12)))
expect parse("insert cd 1") fails :move_usage
expect parse("cast -1") fails :move_usage
expect parse("cast 99999999999999999999") fails :move_usage
expect parse("rejoin den") fails :rejoin_usage
expect parse("try cast 3") == :act(:forecast(:cast(3)))
expect parse("try look") fails :try_usage
expect parse("pass") fails :unknown_command
expect parse("Bot Rex HARD") == :act(:bot("rex", :hard))
expect parse("bot rex easy now") fails :bot_usage
