// One room, the players in it and their game. A method returns what each of them is to be told.
// The claims on its methods are worded in room_rules.stet, and secrets.stet has further proofs.
part messages, room_rules, seating, secrets, turns

import ./command { Action, Name }
import ./computer { Level }
import ./game { Game, Move }
import ./page { Seat, max_players }
import ./refusal { Refusal }
import ./results { Result }

pub type ClientId = distinct Int
pub data Message { to: ClientId, text: Text }

// What comes of a step that may end the game.
pub data News { messages: List<Message>, result: Result? = none }

// A player who is away lost their connection, and can come back with their key. One who has gone
// can't, but keeps their seat until the game ends, since their sheets are still in it. Until
// then, a computer may stand in for them.
type Presence =
  | here(ClientId)
  | away(since: MonotonicTime)
  | gone
  | computer(Level)
  | stand_in(Level)

// `arrived_at` is when their latest connection took the seat, by a join or a rejoin. A computer has
// no key.
data Player { name: Name, key: Text?, presence: Presence, arrived_at: MonotonicTime }

// Whether it's a person who still has their seat.
fn Player.is_person(self) -> Bool { @presence is :here(_) | :away(_) }

// A player's position in the list is their seat in the game.
pub type Room {
  name: Name,
  players: List<Player>,
  game: Game?,
  pub readonly game_began: MonotonicTime,
  turn_began: MonotonicTime,
}
  claim @players.size <= 4
  claim if @game is some(game) { @players.size == game.fortunes.players }

pub fn Room.new(name: Name) -> Room {
  now = Clock.monotonic()
  Room { name, players: [], game: none, game_began: now, turn_began: now }
}

// Computers aren't company.
pub fn Room.is_empty(self) -> Bool { not @players.any(player => player.is_person()) }

pub fn Room.has_anyone_here(self) -> Bool { @players.any(player => player.presence is :here(_)) }

pub fn Room.is_playing(self) -> Bool { @game is not none }

fn Room.names(self) -> List<Name> { @players.map(player => player.name) }

fn Room.seat_of(self, client: ClientId) -> Seat {
  @players.find_where(player => player.presence == :here(client)) else panic("the client is seated")
}

pub fn Room.act(edit self, client: ClientId, action: Action) -> News {
  // **Nobody moves for me.** A seat's move is the one that its own connection asked for, or else a
  // pass for a player who has gone, or who is skipped for holding up the game, or a computer's own.
  claim before Game.play(_, mover, played) {
    presence = (old self).presence_at(mover)
    (action == :play(played) and presence == :here(client))
      or (played is :pass and presence == :gone)
      or (played is :pass and action is :skip and has_held_up(old self, mover))
      or is_computer(presence)
      or (action is :start and old @game is none)
  }

  // A start shuffles the seats, and then moves for nobody who is a person.
  claim before Room.play(room, mover, _) {
    if action is :start {
      is_permutation(room.players, old @players) and not is_seated_person(room.presence_at(mover))
    }
  }

  claim before Room.play(room, mover, played) { is_computers_own(room, mover, played) }
  claim if waits_for_person(old self) { waits_for_person(self) }

  // **Nobody skips me for their own absence.** A skip moves the game on only for a player whose
  // present connection has had its seat for the last three minutes.
  claim before Game.play(_, _, _) {
    if action is :skip {
      any Clock.monotonic returned now { has_sat_waiting(old self, client, now) }
    }
  }

  // **Seats.** While a game goes on, no move or skip costs anyone their seat or their key.
  claim if old @game is not none and @game is not none {
    @players == old @players
      or (action is :bot(name, level) and is_takeover(old @players, @players, name, level))
  }

  claim is_not_cut_short(old self, self)
  claim if succeeds { is_result_for_stayers(old self, self, result.result, none) }

  // Being refused, looking and trying a move cost nothing, not even time.
  claim if fails or action is :look | :preview(_) { identical(self, old self) }

  seat = @seat_of(client)
  match action {
    :start => @start()
    :bot(name, level) => News { messages: @seat_computer(name, level) }
    :dismiss(name) => News { messages: @dismiss(name) }
    :look => News { messages: @show_view(seat) }
    :play(move) => @begin_turn(@play(seat, move))
    :skip => @begin_turn(@skip(seat))
    :preview(move) => News { messages: @show_preview(seat, move) }
  }
}
