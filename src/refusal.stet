// Every reason for turning a command down, with what the player is told.

pub table Refusal | message: Str {
  unknown_command | "That isn't a command."
  join_usage      | "Type join ROOM NAME, where each is 1 to 16 letters or digits."
  already_seated  | "You're already in a room."
  name_taken      | "Someone in that room has that name."
  room_full       | "That room is full."
}
