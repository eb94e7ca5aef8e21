// Every reason for turning a command down, with what the player is told.

pub table Refusal  | message: Str {
  unknown_command  | "That isn't a command. Type help for a list."
  join_usage       | "Type join ROOM NAME, where each is 1 to 16 letters or digits."
  rejoin_usage     | "Type rejoin ROOM KEY, as you were told when you sat down."
  bot_usage        | "Type bot NAME easy or bot NAME hard."
  wrong_key        | "That key doesn't fit a seat there. The game may be over."
  already_seated   | "You're already in a room. Type leave first."
  name_taken       | "Someone in that room has that name."
  room_full        | "That room is full."
  no_such_computer | "No computer player here has that name."
  move_usage       | "A move looks like insert C 2, refold A or cast 3."
  try_usage        | "You can try any move, as in try refold A or try cast 3."
  not_seated       | "You aren't in a room. Type join ROOM NAME."
  game_under_way   | "A game is already under way in that room."
  too_few_players  | "A game needs at least two players."
  no_game          | "No game is being played."
  not_your_turn    | "It isn't your turn."
  too_soon_to_skip | "Give them time. A player can be skipped once they've kept you for three minutes."
  own_turn         | "It's your own turn."
  not_in_hand      | "That sheet isn't in your hand."
  not_in_book      | "That sheet isn't in the book."
  no_such_depth    | "The depth has to be from 1, the cover, to one past the innermost sheet."
  no_such_opening  | "The book has no opening with that number."
  spent            | "Those two pages have already been cast together."
  unknown_pages    | "You can only try a cast if you know both of its pages."
}
