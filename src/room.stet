// One room and the players in it. A method returns what each of them is to be told.
import ./command { Name }
import ./page { max_players }
import ./refusal { Refusal }

pub type ClientId = distinct Int
pub data Message { to: ClientId, text: Text }

data Player { name: Name, client: ClientId }

pub type Room { players: List<Player> }

pub fn Room.new() -> Room { Room { players: [] } }

pub fn Room.is_empty(self) -> Bool { @players.is_empty() }

fn Room.names(self) -> Text { @players.map(player => player.name).join(", ") }

fn Room.to_everyone(self, text: Str) -> List<Message> {
  @players.map(player => Message { to: player.client, text })
}

pub fn Room.join(edit self, client: ClientId, name: Name) -> List<Message> {
  if @players.any(player => player.name == name) { fail Refusal.name_taken }
  if @players.size >= max_players { fail Refusal.room_full }
  @players.push(Player { name, client })
  @to_everyone("{name} sits down. Here: {@names()}.\n")
}

pub fn Room.disconnect(edit self, client: ClientId) -> List<Message> {
  seat = @players.find_where(player => player.client == client) else panic("the client is seated")
  player = @players.remove(seat)
  @to_everyone("{player.name} has left.\n")
}
