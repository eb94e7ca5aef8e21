// One room, the players in it and their game. A method returns what each of them is to be told.
part secrets

import codec
import random
import sha256
import ./command { Action, Name }
import ./computer { Level }
import ./game { Game, Move }
import ./magic { Fortunes, PlayerCount }
import ./page { Seat, max_players }
import ./refusal { Refusal }
import ./results { Result }
import ./screen

const patience = 3m  // how long a player can hold up the game before the others may skip them

pub type ClientId = distinct Int
pub data Message { to: ClientId, text: Text }

// What comes of a step that may end the game.
pub data News { messages: List<Message>, result: Result? = none }

// A player who is away lost their connection, and can come back with their key. One who has gone
// can't, but keeps their seat until the game ends, since their sheets are still in it. Until
// then, a computer may stand in for them.
type Presence =
  | here(ClientId)
  | away(since: MonotonicTime)
  | gone
  | computer(Level)
  | stand_in(Level)

// `arrived_at` is when their latest connection took the seat, by a join or a rejoin. A computer has
// no key.
data Player { name: Name, key: Text?, presence: Presence, arrived_at: MonotonicTime }

// Whether it's a person who still has their seat.
fn Player.is_person(self) -> Bool { @presence is :here(_) | :away(_) }

fn Player.label(self) -> Text {
  if @presence is :computer(level) { "{@name} ({level.name})" } else { @name }
}

// A player's position in the list is their seat in the game.
pub type Room {
  name: Name,
  players: List<Player>,
  game: Game?,
  pub readonly game_began: MonotonicTime,
  turn_began: MonotonicTime,
}
  claim @players.size <= 4
  claim if @game is some(game) { @players.size == game.fortunes.players }

pub fn Room.new(name: Name) -> Room {
  now = Clock.monotonic()
  Room { name, players: [], game: none, game_began: now, turn_began: now }
}

// Computers aren't company.
pub fn Room.is_empty(self) -> Bool { not @players.any(player => player.is_person()) }

pub fn Room.has_anyone_here(self) -> Bool { @players.any(player => player.presence is :here(_)) }

pub fn Room.is_playing(self) -> Bool { @game is not none }

fn Room.names(self) -> List<Name> { @players.map(player => player.name) }

fn Room.seat_of(self, client: ClientId) -> Seat {
  @players.find_where(player => player.presence == :here(client)) else panic("the client is seated")
}

spec fn Room.presence_at(self, seat: Seat) -> Presence? { @players.get(seat)?.presence }

spec fn is_seated_person(presence: Presence?) -> Bool { presence is some(:here(_) | :away(_)) }

spec fn is_computer(presence: Presence?) -> Bool { presence is some(:computer(_) | :stand_in(_)) }

// **Computers' moves.** A computer's seat makes the move that was chosen for this game at its
// level, with luck of its own. But once every person has gone, it doesn't play on.
spec fn is_computers_own(room: Room, seat: Seat, move: Move) -> Bool {
  if room.presence_at(seat) is some(:computer(level) | :stand_in(level)) {
    if room.players.any(player => is_seated_person(player.presence)) {
      last computer.choose(chosen_level, position, seed) returned chosen
        and chosen == move
        and chosen_level == level
        and identical(room.game, some(position))
        and last fresh_seed returned seed
    } else {
      move is :pass
    }
  }
}

// Between commands, a game never waits for a computer, or for a player who has gone.
spec fn waits_for_person(room: Room) -> Bool {
  if room.game is some(game) { is_seated_person(room.presence_at(game.current_seat())) }
}

// A game that's under way isn't dealt again, and is put away only after the move that ends it.
spec fn is_not_cut_short(before: Room, after: Room) -> Bool {
  if before.game is some(game) and not game.is_over() {
    Game.new never called
      and (after.game is not none or any Game.play(played, _, _) returned _ { played.is_over() })
  }
}

// A game leaves a result when it ends, and only then. It's for the keys of the people who hadn't
// left. Three computers could empty the hoard in the step that starts their game.
spec fn is_result_for_stayers(before: Room, after: Room, made: Result?, leaver: Int?) -> Bool {
  (made is not none) == ((before.game is not none or Game.new called) and after.game is none)
    and if made is some(Result { room, keys, .. }) {
      room == before.name and every key: Text {
        keys.has(key) == any seat, player in before.players {
          player.key == key and is_seated_person(player.presence) and seat != leaver
        }
      }
    }
}

// ## Messages

fn Room.to_seats(self, text: Str, is_told: fn(Seat) -> Bool) -> List<Message> {
  var messages = List<Message>()
  for seat, player in @players {
    if player.presence is :here(client) and is_told(seat) {
      messages.push(Message { to: client, text })
    }
  }

  messages
}

fn Room.to_everyone(self, text: Str) -> List<Message> { @to_seats(text, _ => true) }

fn Room.prompt(self, game: Game, viewer: Seat) -> Text {
  if viewer == game.current_seat() {
    return "Your turn: insert SHEET DEPTH, refold SHEET or cast OPENING.\n"
  }

  @waiting_for(game.current_seat())
}

fn Room.waiting_for(self, mover: Seat) -> Text { "Waiting for {@players[mover].name}.\n" }

fn Room.roll_call(self) -> Text {
  hint = if @players.size >= 2 {
    "Type start when you're all here."
  } else {
    "A game needs 2 to {max_players}."
  }

  "Here: {@players.map(player => player.label()).join(", ")}. {hint}\n"
}

fn Room.view(self, viewer: Seat) -> Text {
  game = @game else return @roll_call()
  screen.board(game, @names(), viewer) + @prompt(game, viewer)
}

// ## Messages that show pages
// Only these two may put a page into words, as main.stet claims. Each takes one seat, both to draw
// for and to send to, so a caller that picks the wrong seat gives away nothing.

fn Room.show_view(self, seat: Seat) -> List<Message> {
  claim is_for_seat(result, self, seat)

  :here(client) = @players[seat].presence else return []
  [Message { to: client, text: @view(seat) }]
}

fn Room.show_preview(self, seat: Seat, move: Move) -> List<Message> {
  claim if succeeds { is_for_seat(result, self, seat) }

  game = @game else fail Refusal.no_game
  :here(client) = @players[seat].presence else return []
  outcome = if move is :cast(opening) {
    screen.forecast_words(game.forecast(seat, opening), opening, @names(), seat)
  } else {
    screen.pages(game.preview(seat, move), @names(), seat)
  }

  [Message { to: client, text: "If you did that:\n" + outcome }]
}

spec fn is_for_seat(messages: [Message], room: Room, seat: Seat) -> Bool {
  seat < room.players.size
    and every message in messages { room.players[seat].presence == :here(message.to) }
}

// ## Coming and going

// Everyone has the same seat, name, key and arrival, and only this client's player has come or
// gone.
spec fn keeps_seats(before: [Player], after: [Player], client: ClientId) -> Bool {
  after.size == before.size and every seat, player in before {
    after[seat].name == player.name
      and after[seat].key == player.key
      and after[seat].arrived_at == player.arrived_at
      and (after[seat].presence == player.presence or player.presence == :here(client))
  }
}

pub fn Room.join(edit self, client: ClientId, name: Name) -> List<Message> {
  claim if old @game is not none { fails and identical(self, old self) }

  key = codec.hex(Random.bytes(16))
  news = @sit_down(name, key, :here(client))
  advice = "If you're cut off during a game, connect again and type: rejoin {@name} {key}\n"
  [Message { to: client, text: advice }] + news
}

fn Room.sit_down(edit self, name: Name, key: Text?, presence: Presence) -> List<Message> {
  if @game is not none { fail Refusal.game_under_way }
  if @players.any(player => player.name == name) { fail Refusal.name_taken }
  if @players.size >= max_players { fail Refusal.room_full }
  newcomer = Player { name, key, presence, arrived_at: Clock.monotonic() }
  @players.push(newcomer)
  @to_everyone("{newcomer.label()} sits down. {@roll_call()}")
}

// During a game, it can only stand in. It's never the turn of a player who has gone, so a stand-in
// has no move to make yet.
fn Room.seat_computer(edit self, name: Name, level: Level) -> List<Message> {
  if @game is none { return @sit_down(name, none, :computer(level)) }
  seat = @players.find_where(player => player.name == name and player.presence is :gone)
    else fail Refusal.game_under_way
  @players[seat].presence = :stand_in(level)
  @to_everyone("A computer ({level.name}) takes over for {name}.\n")
}

fn Room.dismiss(edit self, name: Str) -> List<Message> {
  // Nobody can dismiss a person.
  claim every player in old @players { @players.has(player) or player.presence is :computer(_) }

  if @game is not none { fail Refusal.game_under_way }
  seat = @players.find_where(player => player.name == name and player.presence is :computer(_))
    else fail Refusal.no_such_computer
  _ = @players.remove(seat)
  @to_everyone("{name} has left.\n")
}

pub fn Room.leave(edit self, client: ClientId) -> News {
  claim before Game.play(_, seat, move) {
    presence = (old self).presence_at(seat)
    (move is :pass and (presence == :gone or presence == :here(client))) or is_computer(presence)
  }

  claim before Room.play(room, seat, move) { is_computers_own(room, seat, move) }
  claim if waits_for_person(old self) { waits_for_person(self) }
  claim if @game is not none { keeps_seats(old @players, @players, client) }
  claim if @game is not none {
    every seat, player in old @players {
      if is_computer(@presence_at(seat)) { is_computer(player.presence) }
    }
  }

  claim is_not_cut_short(old self, self)
  claim is_result_for_stayers(
    old self,
    self,
    result.result,
    (old @players).find_where(player => player.presence == :here(client)),
  )

  seat = @seat_of(client)
  @players[seat].presence = :gone
  farewell = @to_everyone("{@players[seat].name} has left.\n")
  if @game is none { @players.remove(seat) }
  if @game?.current_seat() == seat { @begin_turn(farewell) } else { News { messages: farewell } }
}

pub fn Room.disconnect(edit self, client: ClientId) -> News {
  // Losing a connection costs a player neither their seat nor their turn.
  claim identical(@game, old @game) and result.result is none
  claim if @game is not none { keeps_seats(old @players, @players, client) }
  claim if @game is not none {
    any seat, player in old @players {
      player.presence == :here(client) and @presence_at(seat) is some(:away(_))
    }
  }

  if @game is none { return @leave(client) }
  edit player = @players[@seat_of(client)]
  player.presence = :away(Clock.monotonic())
  news = "{player.name} has lost their connection, and may come back.\n"
  News { messages: @to_everyone(news) }
}

// The server may not have noticed yet that the player's old connection is dead. So this also
// returns the client that it took the seat from, if there was one.
pub fn Room.rejoin(edit self, client: ClientId, key: Str) -> (List<Message>, ClientId?) {
  // **Keys.** A seat changes hands only for its own key, and never once its player has gone.
  claim identical(@game, old @game) and @players.size == old @players.size
  claim every seat, player in old @players {
    @players[seat] == player
      or (succeeds
        and player.key == key
        and is_seated_person(player.presence)
        and any Clock.monotonic returned now {
          @players[seat] == Player { ..player, presence: :here(client), arrived_at: now }
        })
  }

  // The right key always works. The first match counts, should two keys ever be equal.
  claim if (old @players).find_where(player => player.key == key) is some(owner)
      and is_seated_person((old @players)[owner].presence) {
    succeeds
      and @players[owner].presence == :here(client)
      and any Clock.monotonic returned now { @players[owner].arrived_at == now }
  } else {
    fails
  }

  seat = @players.find_where(
    player => player.key is some(own) and sha256.constant_time_eq(own, key)
  ) else fail Refusal.wrong_key
  replaced: ClientId? = match @players[seat].presence {
    :here(previous) => previous
    :away(_) => none
    :gone | :computer(_) | :stand_in(_) => fail Refusal.wrong_key
  }

  @players[seat].presence = :here(client)
  @players[seat].arrived_at = Clock.monotonic()
  news = @to_everyone("{@players[seat].name} is back.\n")
  (news + @show_view(seat), replaced)
}

// ## Playing

pub fn Room.act(edit self, client: ClientId, action: Action) -> News {
  // **Nobody moves for me.** A seat's move is the one that its own connection asked for, or else a
  // pass for a player who has gone, or who is skipped for holding up the game, or a computer's own.
  claim before Game.play(_, mover, played) {
    presence = (old self).presence_at(mover)
    (action == :play(played) and presence == :here(client))
      or (played is :pass and presence == :gone)
      or (played is :pass and action is :skip and has_held_up(old self, mover))
      or is_computer(presence)
      or (action is :start and old @game is none)
  }

  // A start shuffles the seats, and then moves for nobody who is a person.
  claim before Room.play(room, mover, _) {
    if action is :start {
      is_permutation(room.players, old @players) and not is_seated_person(room.presence_at(mover))
    }
  }

  claim before Room.play(room, mover, played) { is_computers_own(room, mover, played) }
  claim if waits_for_person(old self) { waits_for_person(self) }

  // **Nobody skips me for their own absence.** A skip moves the game on only for a player whose
  // present connection has had its seat for the last three minutes.
  claim before Game.play(_, _, _) {
    if action is :skip {
      any Clock.monotonic returned now { has_sat_waiting(old self, client, now) }
    }
  }

  // **Seats.** While a game goes on, no move or skip costs anyone their seat or their key.
  claim if old @game is not none and @game is not none {
    @players == old @players
      or (action is :bot(name, level) and is_takeover(old @players, @players, name, level))
  }

  claim is_not_cut_short(old self, self)
  claim if succeeds { is_result_for_stayers(old self, self, result.result, none) }

  // Being refused, looking and trying a move cost nothing, not even time.
  claim if fails or action is :look | :preview(_) { identical(self, old self) }

  seat = @seat_of(client)
  match action {
    :start => @start()
    :bot(name, level) => News { messages: @seat_computer(name, level) }
    :dismiss(name) => News { messages: @dismiss(name) }
    :look => News { messages: @show_view(seat) }
    :play(move) => @begin_turn(@play(seat, move))
    :skip => @begin_turn(@skip(seat))
    :preview(move) => News { messages: @show_preview(seat, move) }
  }
}

// A computer has taken the seat of the named player, who had gone, and nothing else has changed.
spec fn is_takeover(before: [Player], after: [Player], name: Name, level: Level) -> Bool {
  any seat, player in before {
    player.name == name
      and player.presence is :gone
      and after == before.with_item_at(seat, Player { ..player, presence: :stand_in(level) })
  }
}

// **Patience.** It's this seat's turn, and that turn or the player's absence has lasted 3 minutes.
spec fn has_held_up(room: Room, seat: Seat) -> Bool {
  room.game?.current_seat() == seat
    and any Clock.monotonic returned now {
      now - room.turn_began >= 3m
        or (room.presence_at(seat) is some(:away(since)) and now - since >= 3m)
    }
}

spec fn has_sat_waiting(room: Room, client: ClientId, now: MonotonicTime) -> Bool {
  any player in room.players {
    player.presence == :here(client) and now - player.arrived_at >= 3m
  }
}

fn fresh_seed() -> u64 { Random.bytes(8).be64(0) else panic("there are eight bytes") }

fn Room.start(edit self) -> News {
  if @game is not none { fail Refusal.game_under_way }
  count = PlayerCount.of(@players.size) else fail Refusal.too_few_players
  var rng = random.new(fresh_seed())
  rng.shuffle(edit @players)
  @game = Game(count, rng.next())
  @game_began = Clock.monotonic()
  @turn_began = @game_began
  var messages = @to_everyone("The candle is lit. The order of play is {@names().join(", ")}.\n")
  for seat in 0..count { messages += @show_view(seat) }
  if @players[0].is_person() { News { messages } } else { @begin_turn(messages) }
}

fn Room.play(edit self, seat: Seat, move: Move) -> List<Message> {
  edit game = @game else fail Refusal.no_game
  event = game.play(seat, move)
  @turn_began = Clock.monotonic()
  @to_everyone(screen.narration(event, @names(), seat))
}

// The time that the mover has been away counts too, so the others don't wait anew in each round.
// No time counts from before the asker arrived, since nobody was keeping them then.
fn Room.skip(edit self, asker: Seat) -> List<Message> {
  // Nothing else delays a skip, such as a third player's rejoin.
  claim if old @game is some(game)
      and not game.is_over()
      and game.current_seat() != asker
      and fails {
    not has_held_up(old self, game.current_seat())
      or any Clock.monotonic returned now { now - (old @players)[asker].arrived_at < 3m }
  }

  mover = @game?.current_seat() else fail Refusal.no_game
  if mover == asker { fail Refusal.own_turn }
  missed_since = match @players[mover].presence {
    :away(since) => min(since, @turn_began)
    :here(_) | :gone => @turn_began
    :computer(_) | :stand_in(_) => panic("a computer moves as soon as its turn comes")
  }

  kept_since = max(missed_since, @players[asker].arrived_at)
  if Clock.monotonic() - kept_since < patience { fail Refusal.too_soon_to_skip }
  @play(mover, :pass)
}

// Moves for computers and passes for those who have gone, and then shows the next person the board,
// or ends the game. What they're told of that is added to `messages`.
fn Room.begin_turn(edit self, take messages: List<Message>) -> News {
  claim is_not_cut_short(old self, self)
  claim waits_for_person(self)
  claim if @game is not none { @players == old @players }
  claim is_result_for_stayers(old self, self, result.result, none)

  loop {
    invariant if @game?.is_over() == true and (old @game)?.is_over() == false {
      any Game.play(played, _, _) returned _ { played.is_over() }
    }

    game = @game else panic("a game is being played")
    if game.is_over() { return @finish(game.fortunes, messages) }

    mover = game.current_seat()
    if @players[mover].is_person() {
      messages += @show_view(mover) + @to_seats(@waiting_for(mover), seat => seat != mover)
      return News { messages }
    }

    // Once every person has gone, computers don't play on, and the game runs out like any other.
    move: Move = match @players[mover].presence {
      :computer(level) | :stand_in(level) if not @is_empty() =>
        computer.choose(level, game, fresh_seed())
      else => :pass
    }

    messages += @play(mover, move) catch _ { panic("the move is possible") }
  }
}

fn Room.finish(edit self, fortunes: Fortunes, take messages: List<Message>) -> News {
  ending = screen.ending(fortunes, @names())
  keys = @players.filter(player => player.is_person()).filter_map(player => player.key)
  @game = none
  @players.retain(player => player.presence is :here(_) | :computer(_))
  messages += @to_everyone("\n{ending}Type start to play again.\n")
  News { messages, result: Result { room: @name, keys, ending, ended_at: Clock.monotonic() } }
}
