import ./sheet { words_on }
import ./testing/layouts { far_behind }
import ./treasury { Treasure }

pub fn game_in(room: Room) -> Game? { room.game }

pub fn set_game(edit room: Room, take game: Game) { room.game = game }

// A new room in which ann, bob and cy have just started a game.
fn started_room() -> Room {
  var room = Room("den")
  names: List<Name> = ["ann", "bob", "cy"]
  for i, name in names { _ = room.join(ClientId(i), name) }
  _ = room.act(ClientId(0), :start)
  room
}

// The words on every page.
fn Room.written(self) -> Text {
  game = @game else panic("a game is being played")
  "{(game.book.sheets + game.loose).map(words_on)}"
}

fn Room.hoard(self) -> List<Treasure> {
  (@game else panic("a game is being played")).fortunes.treasury.hoard
}

// The names and the time are the same in every room, so a seed that came from those would repeat.
test "no two of 2,000 rooms get the same pages, the same hoard or the same key" {
  var pages = Set<Text>(), hoards = Set<List<Treasure>>(), keys = Set<Text>()
  for _ in 0..2000 {
    room = started_room()
    expect pages.add(room.written()) and hoards.add(room.hoard())
    for player in room.players {
      expect player.key is some(key) and key.size == 32 and keys.add(key)
    }
  }
}

test "a second game in one room is dealt afresh" {
  var room = started_room()
  first = copy room
  for turn in 0..36 {
    :here(mover) = room.players[turn % 3].presence else panic("everyone is here")
    _ = room.act(mover, :play(:refold('A')))
  }

  _ = room.act(ClientId(0), :start)
  expect room.written() != first.written() and room.hoard() != first.hoard()
}

// A seed that's short enough to search for would give every page away.
test "each of 64 random bits changes the deal" {
  var deals = Set<Text>()
  for bit in 0..64 {
    var room = Room("den")
    _ = room.join(ClientId(0), "ann")
    _ = room.join(ClientId(1), "bob")
    Random.bytes.answer_next(copy (u64(1) << bit).be_bytes()[..])
    _ = room.act(ClientId(0), :start)
    expect deals.add(room.written())
  }
}

// Each is due 200 times, give or take 13.
test "every order of play comes up about equally often" {
  var orders = Map<Text, Int>()
  for _ in 0..1200 { orders.increment(started_room().names().join(" ")) }
  expect orders.size == 6 and orders.all((_, times) => 130 <= times <= 270)
}

test "a hard stand-in doesn't end a game that it's losing" {
  var room = started_room()
  :here(leaver) = room.players[1].presence else panic("everyone is here")
  :here(stayer) = room.players[0].presence else panic("everyone is here")
  name = copy room.players[1].name
  _ = room.leave(leaver)
  _ = room.act(stayer, :bot(name, :hard))
  room.game = far_behind(each(0..40))
  told = room.begin_turn([]).messages[0].text
  expect told.starts_with("{name} ") and not told.contains("opens the book at 7")
}
