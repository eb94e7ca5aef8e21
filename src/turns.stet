// How a room runs its game: the start, moves and skips, computers' turns, and the result.
part of room

import random
import ./magic { Fortunes, PlayerCount }

const patience = 3m  // how long a player can hold up the game before the others may skip them

fn fresh_seed() -> u64 { Random.bytes(8).be64(0) else panic("there are eight bytes") }

fn Room.start(edit self) -> News {
  if @game is not none { fail Refusal.game_under_way }
  count = PlayerCount.of(@players.size) else fail Refusal.too_few_players
  var rng = random.new(fresh_seed())
  rng.shuffle(edit @players)
  @game = Game(count, rng.next())
  @game_began = Clock.monotonic()
  @turn_began = @game_began
  var messages = @to_everyone("The candle is lit. The order of play is {@names().join(", ")}.\n")
  for seat in 0..count { messages += @show_view(seat) }
  if @players[0].is_person() { News { messages } } else { @begin_turn(messages) }
}

fn Room.play(edit self, seat: Seat, move: Move) -> List<Message> {
  edit game = @game else fail Refusal.no_game
  event = game.play(seat, move)
  @turn_began = Clock.monotonic()
  @to_everyone(screen.narration(event, @names(), seat))
}

// The time that the mover has been away counts too, so the others don't wait anew in each round.
// No time counts from before the asker arrived, since nobody was keeping them then.
fn Room.skip(edit self, asker: Seat) -> List<Message> {
  // Nothing else delays a skip, such as a third player's rejoin.
  claim if old @game is some(game)
      and not game.is_over()
      and game.current_seat() != asker
      and fails {
    not has_held_up(old self, game.current_seat())
      or any Clock.monotonic returned now { now - (old @players)[asker].arrived_at < 3m }
  }

  mover = @game?.current_seat() else fail Refusal.no_game
  if mover == asker { fail Refusal.own_turn }
  missed_since = match @players[mover].presence {
    :away(since) => min(since, @turn_began)
    :here(_) | :gone => @turn_began
    :computer(_) | :stand_in(_) => panic("a computer moves as soon as its turn comes")
  }

  kept_since = max(missed_since, @players[asker].arrived_at)
  if Clock.monotonic() - kept_since < patience { fail Refusal.too_soon_to_skip }
  @play(mover, :pass)
}

// Moves for computers and passes for those who have gone, and then shows the next person the board,
// or ends the game. What they're told of that is added to `messages`.
fn Room.begin_turn(edit self, take messages: List<Message>) -> News {
  claim is_not_cut_short(old self, self)
  claim waits_for_person(self)
  claim if @game is not none { @players == old @players }
  claim is_result_for_stayers(old self, self, result.result, none)

  loop {
    invariant if @game?.is_over() == true and (old @game)?.is_over() == false {
      any Game.play(played, _, _) returned _ { played.is_over() }
    }

    game = @game else panic("a game is being played")
    if game.is_over() { return @finish(game.fortunes, messages) }

    mover = game.current_seat()
    if @players[mover].is_person() {
      messages += @show_view(mover) + @to_seats(@waiting_for(mover), seat => seat != mover)
      return News { messages }
    }

    // Once every person has gone, computers don't play on, and the game runs out like any other.
    move: Move = match @players[mover].presence {
      :computer(level) | :stand_in(level) if @has_seated_person() =>
        computer.choose(level, game, fresh_seed())
      else => :pass
    }

    messages += @play(mover, move) catch _ { panic("the move is possible") }
  }
}

fn Room.finish(edit self, fortunes: Fortunes, take messages: List<Message>) -> News {
  ending = screen.ending(fortunes, @names())
  keys = @players.filter(player => player.is_person()).filter_map(player => player.key)
  @game = none
  @players.retain(player => player.presence is :here(_) | :computer(_))
  messages += @to_everyone("\n{ending}Type start to play again.\n")
  News { messages, result: Result { room: @name, keys, ending, ended_at: Clock.monotonic() } }
}
