// One room, the players in it and their game. A method returns what each of them is to be told.
// The claims on its methods are worded in room_rules.stet, and secrets.stet has further proofs.
part messages, room_rules, seating, secrets, turns

import ./command { Action, Name }
import ./computer { Level }
import ./game { Game, Move }
import ./page { Seat, max_players }
import ./refusal { Refusal }
import ./results { Result }

pub type ClientId = distinct Int
pub data Message { to: ClientId, text: Text }

// What comes of a step that may end the game.
pub data News { messages: List<Message>, result: Result? = none }

// A player who is away lost their connection, and can come back with their key. One who has gone
// can't, but keeps their seat until the game ends, since their sheets are still in it. Until
// then, a computer may stand in for them.
type Presence =
  | here(ClientId)
  | away(since: MonotonicTime)
  | gone
  | computer(Level)
  | stand_in(Level)

// `arrived_at` is when their latest connection took the seat, by a join or a rejoin. A computer has
// no key.
data Player { name: Name, key: Text?, presence: Presence, arrived_at: MonotonicTime }

// Whether it's a person who still has their seat.
fn Player.is_person(self) -> Bool { @presence is :here(_) | :away(_) }

// A player's position in the list is their seat in the game.
pub type Room {
  name: Name,
  players: List<Player>,
  game: Game?,
  pub readonly game_began: MonotonicTime,
  turn_began: MonotonicTime,
}
  claim @players.size <= 4
  claim if @game is some(game) { @players.size == game.fortunes.players }

pub fn Room.new(name: Name) -> Room {
  now = Clock.monotonic()
  Room { name, players: [], game: none, game_began: now, turn_began: now }
}

// A person who is cut off still has their seat.
pub fn Room.has_seated_person(self) -> Bool { @players.any(player => player.is_person()) }

pub fn Room.has_connected_person(self) -> Bool {
  @players.any(player => player.presence is :here(_))
}

pub fn Room.is_playing(self) -> Bool { @game is not none }

fn Room.names(self) -> List<Name> { @players.map(player => player.name) }

fn Room.seat_of(self, client: ClientId) -> Seat {
  @players.find_where(player => player.presence == :here(client)) else panic("the client is seated")
}

// Every action comes through here, so a rule that's claimed here holds for all of them, and for any
// that's added. Each comment names the code that keeps the rule.
pub fn Room.act(edit self, client: ClientId, action: Action) -> News {
  // **Nobody moves for me.** Only the `:play` arm, `skip` and `begin_turn` make a move.
  claim before Game.play(_, mover, move) { is_rightful_move(old self, client, action, mover, move) }
  claim before Room.play(room, mover, _) {
    if action is :start { is_rightful_first_mover(old self, room, mover) }
  }

  // **Computers move at once, and by their own choice.** `begin_turn` keeps these.
  claim before Room.play(room, mover, move) { is_computers_own(room, mover, move) }
  claim if waits_for_person(old self) { waits_for_person(self) }

  // **Nobody skips me for their own absence.** `skip` keeps this.
  claim before Game.play(_, _, _) {
    if action is :skip { has_sat_waiting(old self, client) }
  }

  // **Seats.** Only `seat_computer` changes one during a game.
  claim changes_seats_only_by_takeover(old self, self, action)

  // **Endings.** Only `begin_turn` ends a game, by calling `finish`, and `start` won't replace one.
  claim is_not_cut_short(old self, self)
  claim if succeeds { is_result_for_stayers(old self, self, result.result, none) }

  // **Being refused, looking and trying a move cost nothing,** not even time. Every arm keeps this.
  claim if fails or action is :look | :forecast(_) { identical(self, old self) }

  seat = @seat_of(client)
  match action {
    :start => @start()
    :bot(name, level) => News { messages: @seat_computer(name, level) }
    :dismiss(name) => News { messages: @dismiss(name) }
    :look => News { messages: @show_view(seat) }
    :play(move) => @begin_turn(@play(seat, move))
    :skip => @begin_turn(@skip(seat))
    :forecast(move) => News { messages: @show_forecast(seat, move) }
  }
}
