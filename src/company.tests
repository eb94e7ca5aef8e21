// People and computers come and go at one room. A plain model, written from README.md and NOTES.md,
// plays its own copy of each game, and says exactly what every connection is sent at each step.
import random
import ./command { Name }
import ./computer { Level }
import ./game { Game, Move }
import ./lobby { Lobby, empty_lobby }
import ./magic { PlayerCount }
import ./room { ClientId }
import ./screen
import ./testing/guests { cut_off, type_with_rollback }
import ./testing/wording { key_in, move_words }

const names: List<Name> = ["ann", "bob", "cy", "di", "eve"]

type Chair = person(ClientId) | cut_off | left | computer(Level) | stand_in(Level)

// `due` is what the step should send them.
data Sitter { name: Name, chair: Chair, key: Text = "", due: Text = "" }

type Model {
  lobby: Lobby,
  sitters: List<Sitter> = [],
  game: Game? = none,
  seeds: List<u64> = [],  // those that the room drew for this step, and the model has yet to use
}

fn Model.enter(edit self, client: ClientId, line: Str) {
  earlier = Random.bytes.calls.size
  type_with_rollback(edit @lobby, client, line)
  draws = Random.bytes.calls[earlier..].filter_map(call => call.result)
  @seeds = draws.filter(bytes => bytes.size == 8).filter_map(bytes => bytes.be64(0))
}

fn Model.tell_all(edit self, text: Str) {
  for edit sitter in @sitters { sitter.due.add(text) }
}

fn Model.names(self) -> List<Name> { @sitters.map(sitter => sitter.name) }

fn Model.has_people(self) -> Bool {
  @sitters.any(sitter => sitter.chair is :person(_) | :cut_off)
}

fn Model.view(self, game: Game, seat: Int) -> Text {
  mover = game.current_seat()
  screen.board(game, @names(), seat)
    + if seat == mover {
      "Your turn: insert SHEET DEPTH, refold SHEET or cast OPENING.\n"
    } else {
      "Waiting for {@sitters[mover].name}.\n"
    }
}

fn Model.refusal_of(self, name: Name) -> Text? {
  if @game is not none { return "! A game is already under way in that room.\n" }
  if @names().has(name) { return "! Someone in that room has that name.\n" }
  if @sitters.size == 4 { "! That room is full.\n" } else { none }
}

fn Model.sit_down(edit self, take sitter: Sitter) {
  @sitters.push(sitter)
  labels = @sitters.map(each => if each.chair is :computer(level) {
    "{each.name} ({level.name})"
  } else {
    "{each.name}"
  })

  hint = if labels.size == 1 { "A game needs 2 to 4." } else { "Type start when you're all here." }
  @tell_all("{labels[labels.size - 1]} sits down. Here: {labels.join(", ")}. {hint}\n")
}

fn Model.join(edit self, name: Name) {
  client = @lobby.connect()
  @enter(client, "join den {name}")
  reply = @lobby.take_output(client).text
  if @refusal_of(name) is some(refusal) {
    expect reply == refusal
    return
  }

  (advice, news) = reply.cut('\n')
  key = key_in(advice) else panic("{name} was given no key")
  @sit_down(Sitter { name, chair: :person(client), key })
  expect news == replace(edit @sitters[@sitters.size - 1].due, "")
}

fn Model.bot(edit self, asker: Int, client: ClientId, name: Name, level: Level) {
  @enter(client, "bot {name} {level.name}")
  if @names().find(name) is some(seat) and @sitters[seat].chair is :left {
    @sitters[seat].chair = :stand_in(level)
    @tell_all("A computer ({level.name}) takes over for {name}.\n")
  } else if @refusal_of(name) is some(refusal) {
    @sitters[asker].due = refusal
  } else {
    @sit_down(Sitter { name, chair: :computer(level) })
  }
}

fn Model.dismiss(edit self, asker: Int, client: ClientId, name: Name) {
  @enter(client, "dismiss {name}")
  if @game is not none {
    @sitters[asker].due = "! A game is already under way in that room.\n"
  } else if @names().find(name) is some(seat) and @sitters[seat].chair is :computer(_) {
    _ = @sitters.remove(seat)
    @tell_all("{name} has left.\n")
  } else {
    @sitters[asker].due = "! No computer player here has that name.\n"
  }
}

// This deals as the room does, since a computer may move before the game can be copied.
fn Model.start(edit self, client: ClientId) {
  players = PlayerCount.of(@sitters.size) else return
  @enter(client, "start")
  var rng = random.new(@seeds.remove(0))
  rng.shuffle(edit @sitters)
  game = Game(players, rng.next())
  @game = game
  @tell_all("The candle is lit. The order of play is {@names().join(", ")}.\n")
  for seat in 0..players { @sitters[seat].due += @view(game, seat) }
  if @sitters[0].chair is :computer(level) { @play(computer.choose(level, game, @seeds.remove(0))) }
}

// Makes a move, and then all those that follow without a person.
fn Model.play(edit self, move: Move) {
  var game = copy @game else panic("a game is being played")
  mover = game.current_seat()
  @tell_all(screen.narration(game.play(mover, move), @names(), mover))
  @game = game
  if game.is_over() {
    @tell_all("\n{screen.ending(game.fortunes, @names())}Type start to play again.\n")
    @game = none
    @sitters.retain(sitter => sitter.chair is :person(_) | :computer(_))
    return
  }

  next = game.current_seat()
  match @sitters[next].chair {
    :left => @play(:pass)
    :computer(level) | :stand_in(level) => @play(computer.choose(level, game, @seeds.remove(0)))
    :person(_) | :cut_off => {
      for seat in 0..@sitters.size {
        @sitters[seat].due += if seat == next {
          @view(game, seat)
        } else {
          "Waiting for {@sitters[next].name}.\n"
        }
      }
    }
  }
}

fn Model.move(edit self, game: Game, edit rng: random.Rng) {
  :person(client) = @sitters[game.current_seat()].chair else return
  move = rng.choice(game.possible_moves()) else panic("a refold is possible")
  @enter(client, move_words(move))
  @play(move)
}

fn Model.leave(edit self, seat: Int, client: ClientId) {
  @enter(client, "leave")
  expect @lobby.take_output(client).text == "You have left den.\n"
  @tell_all("{@sitters[seat].name} has left.\n")
  @sitters[seat].chair = :left
  if @game is none { _ = @sitters.remove(seat) }
  if @has_people() and @game?.current_seat() == seat { @play(:pass) }
}

fn Model.lose_connection(edit self, seat: Int, client: ClientId) {
  cut_off(edit @lobby, client)
  @sitters[seat].chair = :cut_off
  @tell_all("{@sitters[seat].name} has lost their connection, and may come back.\n")
}

// Only a player who is cut off gets their seat back. The model leaves out results.
fn Model.rejoin(edit self, game: Game, seat: Int) {
  client = @lobby.connect()
  @enter(client, "rejoin den {@sitters[seat].key}")
  if @sitters[seat].chair is not :cut_off {
    expect not @lobby.take_output(client).text.contains("is back")
    return
  }

  @sitters[seat].chair = :person(client)
  @tell_all("{@sitters[seat].name} is back.\n")
  @sitters[seat].due += @view(game, seat)
}

fn Model.take_step(edit self, edit rng: random.Rng) {
  // Left to chance, few players who leave would get a stand-in.
  leaver = @sitters.first_where(sitter => sitter.chair is :left)?.name
  name = if leaver is some(gone) and rng.below(2) == 0 {
    gone
  } else {
    names[rng.below(names.size)]
  }

  level = Level.all[rng.below(2)]
  seat = rng.below(max(@sitters.size, 1))
  match (rng.below(30), @sitters.get(seat)?.chair, copy @game) {
    (0..=5, _, _) => @join(name)
    (6..=9, some(:person(client)), _) => @bot(seat, client, name, level)
    (10..=11, some(:person(client)), _) => @dismiss(seat, client, name)
    (12, some(:person(client)), _) => @leave(seat, client)
    (13..=15, some(:person(client)), none) => @start(client)
    (13..=14, some(:person(client)), some(_)) => @lose_connection(seat, client)
    (10..=15, some(:cut_off | :left | :computer(_) | :stand_in(_)), some(game)) =>
      @rejoin(game, seat)
    (_, _, some(game)) => @move(game, edit rng)
    else => {}
  }

  // A computer that moved out of its turn, or with nobody left, would have drawn another seed.
  expect @seeds.is_empty()
  for edit sitter in @sitters {
    due = replace(edit sitter.due, "")
    if sitter.chair is :person(client) { expect @lobby.take_output(client).text == due }
  }

  if not @has_people() {
    @sitters = []
    @game = none
  }
}

test "with computers about, each connection is sent just what the notes say" (seed: u32) {
  set_time_limit(120s)
  var model = Model { lobby: empty_lobby() }, rng = random.new(seed)
  for _ in 0..1000 { model.take_step(edit rng) }
}
