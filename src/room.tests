pub fn game_in(room: Room) -> Game? { room.game }

pub fn set_game(edit room: Room, take game: Game) { room.game = game }
