// Who in a room is told what, and the wording that isn't about the game itself.
part of room

import ./screen

fn Room.to_seats(self, text: Str, is_told: fn(Seat) -> Bool) -> List<Message> {
  var messages = List<Message>()
  for seat, player in @players {
    if player.presence is :here(client) and is_told(seat) {
      messages.push(Message { to: client, text })
    }
  }

  messages
}

fn Room.to_everyone(self, text: Str) -> List<Message> { @to_seats(text, _ => true) }

fn Room.prompt(self, game: Game, viewer: Seat) -> Text {
  if viewer == game.current_seat() {
    return "Your turn: insert SHEET DEPTH, refold SHEET or cast OPENING.\n"
  }

  @waiting_for(game.current_seat())
}

fn Room.waiting_for(self, mover: Seat) -> Text { "Waiting for {@players[mover].name}.\n" }

fn Player.label(self) -> Text {
  if @presence is :computer(level) { "{@name} ({level.name})" } else { @name }
}

fn Room.roll_call(self) -> Text {
  hint = if @players.size >= 2 {
    "Type start when you're all here."
  } else {
    "A game needs 2 to {max_players}."
  }

  "Here: {@players.map(player => player.label()).join(", ")}. {hint}\n"
}

fn Room.view(self, viewer: Seat) -> Text {
  game = @game else return @roll_call()
  screen.board(game, @names(), viewer) + @prompt(game, viewer)
}

// ## Messages that show pages
// Only these two may put a page into words, as main.stet claims. Each takes one seat, both to draw
// for and to send to, so a caller that picks the wrong seat gives away nothing.

fn Room.show_view(self, seat: Seat) -> List<Message> {
  claim is_for_seat(result, self, seat)

  :here(client) = @players[seat].presence else return []
  [Message { to: client, text: @view(seat) }]
}

fn Room.show_forecast(self, seat: Seat, move: Move) -> List<Message> {
  claim if succeeds { is_for_seat(result, self, seat) }

  game = @game else fail Refusal.no_game
  :here(client) = @players[seat].presence else return []
  [Message { to: client, text: screen.forecast_words(game.forecast(seat, move), @names(), seat) }]
}
