// How people and computers take seats in a room, give them up, and get them back with a key.
part of room

import codec
import sha256

pub fn Room.join(edit self, client: ClientId, name: Name) -> List<Message> {
  claim if old @game is not none { fails and identical(self, old self) }

  key = codec.hex(Random.bytes(16))
  news = @sit_down(name, key, :here(client))
  advice = "If you're cut off during a game, connect again and type: rejoin {@name} {key}\n"
  [Message { to: client, text: advice }] + news
}

fn Room.sit_down(edit self, name: Name, key: Text?, presence: Presence) -> List<Message> {
  if @game is not none { fail Refusal.game_under_way }
  if @players.any(player => player.name == name) { fail Refusal.name_taken }
  if @players.size >= max_players { fail Refusal.room_full }
  newcomer = Player { name, key, presence, arrived_at: Clock.monotonic() }
  @players.push(newcomer)
  @to_everyone("{newcomer.label()} sits down. {@roll_call()}")
}

// During a game, it can only stand in. It's never the turn of a player who has gone, so a stand-in
// has no move to make yet.
fn Room.seat_computer(edit self, name: Name, level: Level) -> List<Message> {
  if @game is none { return @sit_down(name, none, :computer(level)) }
  seat = @players.find_where(player => player.name == name and player.presence is :gone)
    else fail Refusal.game_under_way
  @players[seat].presence = :stand_in(level)
  @to_everyone("A computer ({level.name}) takes over for {name}.\n")
}

fn Room.dismiss(edit self, name: Str) -> List<Message> {
  // Nobody can dismiss a person.
  claim every player in old @players { @players.has(player) or player.presence is :computer(_) }

  if @game is not none { fail Refusal.game_under_way }
  seat = @players.find_where(player => player.name == name and player.presence is :computer(_))
    else fail Refusal.no_such_computer
  _ = @players.remove(seat)
  @to_everyone("{name} has left.\n")
}

pub fn Room.leave(edit self, client: ClientId) -> News {
  claim before Game.play(_, seat, move) {
    presence = (old self).presence_at(seat)
    (move is :pass and (presence == :gone or presence == :here(client))) or is_computer(presence)
  }

  claim before Room.play(room, seat, move) { is_computers_own(room, seat, move) }
  claim if waits_for_person(old self) { waits_for_person(self) }
  claim if @game is not none { keeps_seats(old @players, @players, client) }
  claim if @game is not none {
    every seat, player in old @players {
      if is_computer(@presence_at(seat)) { is_computer(player.presence) }
    }
  }

  claim is_not_cut_short(old self, self)
  claim is_result_for_stayers(
    old self,
    self,
    result.result,
    (old @players).find_where(player => player.presence == :here(client)),
  )

  seat = @seat_of(client)
  @players[seat].presence = :gone
  farewell = @to_everyone("{@players[seat].name} has left.\n")
  if @game is none { @players.remove(seat) }
  if @game?.current_seat() == seat { @begin_turn(farewell) } else { News { messages: farewell } }
}

pub fn Room.disconnect(edit self, client: ClientId) -> News {
  // Losing a connection costs a player neither their seat nor their turn.
  claim identical(@game, old @game) and result.result is none
  claim if @game is not none { keeps_seats(old @players, @players, client) }
  claim if @game is not none {
    any seat, player in old @players {
      player.presence == :here(client) and @presence_at(seat) is some(:away(_))
    }
  }

  if @game is none { return @leave(client) }
  edit player = @players[@seat_of(client)]
  player.presence = :away(Clock.monotonic())
  news = "{player.name} has lost their connection, and may come back.\n"
  News { messages: @to_everyone(news) }
}

// The server may not have noticed yet that the player's old connection is dead. So this also
// returns the client that it took the seat from, if there was one.
pub fn Room.rejoin(edit self, client: ClientId, key: Str) -> (List<Message>, ClientId?) {
  // **Keys.** A seat changes hands only for its own key, and never once its player has gone.
  claim identical(@game, old @game) and @players.size == old @players.size
  claim every seat, player in old @players {
    @players[seat] == player
      or (succeeds
        and player.key == key
        and is_seated_person(player.presence)
        and any Clock.monotonic returned now {
          @players[seat] == Player { ..player, presence: :here(client), arrived_at: now }
        })
  }

  // The right key always works. The first match counts, should two keys ever be equal.
  claim if (old @players).find_where(player => player.key == key) is some(owner)
      and is_seated_person((old @players)[owner].presence) {
    succeeds
      and @players[owner].presence == :here(client)
      and any Clock.monotonic returned now { @players[owner].arrived_at == now }
  } else {
    fails
  }

  seat = @players.find_where(
    player => player.key is some(own) and sha256.constant_time_eq(own, key)
  ) else fail Refusal.wrong_key
  replaced: ClientId? = match @players[seat].presence {
    :here(previous) => previous
    :away(_) => none
    :gone | :computer(_) | :stand_in(_) => fail Refusal.wrong_key
  }

  @players[seat].presence = :here(client)
  @players[seat].arrived_at = Clock.monotonic()
  news = @to_everyone("{@players[seat].name} is back.\n")
  (news + @show_view(seat), replaced)
}
