// What a room must do. Only claims use this.
part of room

spec fn Room.presence_at(self, seat: Seat) -> Presence? { @players.get(seat)?.presence }

spec fn is_seated_person(presence: Presence?) -> Bool { presence is some(:here(_) | :away(_)) }

spec fn is_computer(presence: Presence?) -> Bool { presence is some(:computer(_) | :stand_in(_)) }

// ## Seats

// Everyone has the same seat, name, key and arrival, and only this client's player has come or
// gone.
spec fn keeps_seats(before: [Player], after: [Player], client: ClientId) -> Bool {
  after.size == before.size and every seat, player in before {
    after[seat].name == player.name
      and after[seat].key == player.key
      and after[seat].arrived_at == player.arrived_at
      and (after[seat].presence == player.presence or player.presence == :here(client))
  }
}

// A computer has taken the seat of the named player, who had gone, and nothing else has changed.
spec fn is_takeover(before: [Player], after: [Player], name: Name, level: Level) -> Bool {
  any seat, player in before {
    player.name == name
      and player.presence is :gone
      and after == before.with_item_at(seat, Player { ..player, presence: :stand_in(level) })
  }
}

// While a game goes on, no move or skip costs anyone their seat or their key.
spec fn changes_seats_only_by_takeover(before: Room, after: Room, action: Action) -> Bool {
  if before.game is not none and after.game is not none {
    after.players == before.players
      or (action is :bot(name, level) and is_takeover(before.players, after.players, name, level))
  }
}

// The messages go to that seat's connection, and no other.
spec fn is_for_seat(messages: [Message], room: Room, seat: Seat) -> Bool {
  seat < room.players.size
    and every message in messages { room.players[seat].presence == :here(message.to) }
}

// ## Turns

// A seat's move is the one that its own connection asked for, or else a pass for a player who has
// gone, or who is skipped for holding up the game, or a computer's own. A start changes the seats,
// so it has the next rule instead.
spec fn is_rightful_move(
  before: Room,
  client: ClientId,
  action: Action,
  mover: Seat,
  move: Move,
) -> Bool {
  presence = before.presence_at(mover)
  (action == :play(move) and presence == :here(client))
    or (move is :pass and presence == :gone)
    or (move is :pass and action is :skip and has_held_up(before, mover))
    or is_computer(presence)
    or (action is :start and before.game is none)
}

// A start shuffles the seats, and then moves for nobody who is a person.
spec fn is_rightful_first_mover(before: Room, started: Room, mover: Seat) -> Bool {
  is_permutation(started.players, before.players)
    and not is_seated_person(started.presence_at(mover))
}

// **Patience.** It's this seat's turn, and that turn or the player's absence has lasted 3 minutes.
spec fn has_held_up(room: Room, seat: Seat) -> Bool {
  room.game?.current_seat() == seat
    and any Clock.monotonic returned now {
      now - room.turn_began >= 3m
        or (room.presence_at(seat) is some(:away(since)) and now - since >= 3m)
    }
}

// The client's present connection has had its seat for the last three minutes.
spec fn has_sat_waiting(room: Room, client: ClientId) -> Bool {
  any Clock.monotonic returned now {
    any player in room.players {
      player.presence == :here(client) and now - player.arrived_at >= 3m
    }
  }
}

// **Computers' moves.** A computer's seat makes the move that was chosen for this game at its
// level, with luck of its own. But once every person has gone, it doesn't play on.
spec fn is_computers_own(room: Room, seat: Seat, move: Move) -> Bool {
  if room.presence_at(seat) is some(:computer(level) | :stand_in(level)) {
    if room.players.any(player => is_seated_person(player.presence)) {
      last computer.choose(chosen_level, position, seed) returned chosen
        and chosen == move
        and chosen_level == level
        and identical(room.game, some(position))
        and last fresh_seed returned seed
    } else {
      move is :pass
    }
  }
}

// Between commands, a game never waits for a computer, or for a player who has gone.
spec fn waits_for_person(room: Room) -> Bool {
  if room.game is some(game) { is_seated_person(room.presence_at(game.current_seat())) }
}

// ## The end of a game

// A game that's under way isn't dealt again, and is put away only after the move that ends it.
spec fn is_not_cut_short(before: Room, after: Room) -> Bool {
  if before.game is some(game) and not game.is_over() {
    Game.new never called
      and (after.game is not none or any Game.play(played, _, _) returned _ { played.is_over() })
  }
}

// A game leaves a result when it ends, and only then. It's for the keys of the people who hadn't
// left. Three computers could empty the hoard in the step that starts their game.
spec fn is_result_for_stayers(before: Room, after: Room, made: Result?, leaver: Int?) -> Bool {
  (made is not none) == ((before.game is not none or Game.new called) and after.game is none)
    and if made is some(Result { room, keys, .. }) {
      room == before.name and every key: Text {
        keys.has(key) == any seat, player in before.players {
          player.key == key and is_seated_person(player.presence) and seat != leaver
        }
      }
    }
}
