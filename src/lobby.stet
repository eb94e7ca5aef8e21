// The state that all connections share: the rooms, and what each client has yet to be sent. A
// command runs on a draft, so if it's refused or panics, the state stays as it was.
import shared_state { KeyQueue, SharedState, Table, Tx, Visitor }
import tasks
import ./command { Command, Name }
import ./guide
import ./refusal { Refusal }
import ./results { Results }
import ./room { ClientId, Message, News, Room }

pub const max_outbox_size = 64 << 10  // A client that falls further behind is disconnected.

// A game is kept for a while after everyone has been cut off, as when they share a network.
const deserted_room_lifetime = 10m
const max_deserted_rooms = 1000

const output_added = tasks.Notify.new()

// If `is_last` is set, the connection ends once the text is sent.
pub data Outbox { text: Text = "", is_last: Bool = false }
data Client { room: Name? = none, outbox: Outbox = Outbox {} }

pub shared port Shared = SharedState<Lobby>

pub type Lobby {
  clients: Table<ClientId, Client> = Table(),
  rooms: Table<Name, Room> = Table(),
  deserted: KeyQueue<Name> = KeyQueue(),  // the rooms with nobody connected, oldest first
  deserted_at: Table<Name, MonotonicTime> = Table(),
  results: Results = Results(),
  next_client: Int = 0,
}

fn Lobby.visit_tables(edit self, edit visitor: Visitor) {
  @clients.visit(edit visitor)
  @rooms.visit(edit visitor)
  @deserted.visit(edit visitor)
  @deserted_at.visit(edit visitor)
  @results.visit(edit visitor)
}

pub fn new() -> SharedState<Lobby> { shared_state.new(Lobby {}, Lobby.visit_tables) }

// ## Output

pub fn output_signal(client: ClientId) -> tasks.Notify { output_added.derive(Int(client)) }

fn Lobby.tell(edit self, edit tx: Tx, client: ClientId, text: Str) {
  edit outbox = @clients.at_to_edit(client).outbox
  if outbox.is_last { return }
  outbox.is_last = outbox.text.size + text.size > max_outbox_size
  outbox.text.add(if outbox.is_last { "You fell too far behind.\n" } else { text })
  tx.wake_all(output_signal(client))
}

fn Lobby.hang_up(edit self, edit tx: Tx, client: ClientId, last_words: Str) {
  @tell(edit tx, client, last_words)
  @clients.at_to_edit(client).outbox.is_last = true
}

fn Lobby.deliver(edit self, edit tx: Tx, messages: [Message]) {
  for message in messages { @tell(edit tx, message.to, message.text) }
}

fn Lobby.publish(edit self, edit tx: Tx, news: News) {
  @deliver(edit tx, news.messages)
  if news.result is some(latest) { @results.keep(latest) }
}

pub fn Lobby.has_output(self, client: ClientId) -> Bool { @clients.at(client).outbox.text != "" }

pub fn Lobby.take_output(edit self, client: ClientId) -> Outbox {
  replace(edit @clients.at_to_edit(client).outbox, Outbox {})
}

// ## Coming and going

pub fn Lobby.connect(edit self) -> ClientId {
  client = ClientId(@next_client)
  @next_client += 1
  @clients.put(client, Client {})
  client
}

pub fn Lobby.disconnect(edit self, edit tx: Tx, client: ClientId) {
  @depart(edit tx, client, room => room.disconnect(client))
  @clients.remove(client)
}

fn Lobby.leave(edit self, edit tx: Tx, client: ClientId) {
  @depart(edit tx, client, room => room.leave(client))
}

// Takes the client out of their room, if they're in one.
fn Lobby.depart(edit self, edit tx: Tx, client: ClientId, go: fn(edit Room) -> News) {
  room_name = @clients.at_to_edit(client).room.take() else return
  @publish(edit tx, go(edit @rooms.at_to_edit(room_name)))
  if not @rooms.at(room_name).has_seated_person() {
    @rooms.remove(room_name)
  } else if not @rooms.at(room_name).has_connected_person() {
    @deserted.push_back(room_name)
    @deserted_at.put(room_name, Clock.monotonic())
    @clear_deserted_rooms()
  }
}

fn Lobby.clear_deserted_rooms(edit self) {
  while @deserted.first() is some(oldest) {
    if Clock.monotonic() - @deserted_at.at(oldest) < deserted_room_lifetime { break }
    @drop_deserted(oldest)
  }

  while @deserted.size() > max_deserted_rooms { @drop_deserted(@briefest_deserted()) }
}

// The game that was under way for the shortest time, or the first deserted of equal ones. A flood
// of new games then pushes out its own, and not one that people have spent time on.
fn Lobby.briefest_deserted(self) -> Name {
  @deserted.keys().min_by(name => @deserted_at.at(name) - @rooms.at(name).game_began)
    else panic("a game is deserted")
}

fn Lobby.drop_deserted(edit self, room_name: Name) {
  @unmark_deserted(room_name)
  @rooms.remove(room_name)
}

fn Lobby.unmark_deserted(edit self, room_name: Name) {
  @deserted.remove(room_name)
  @deserted_at.remove(room_name)
}

fn Lobby.join(edit self, edit tx: Tx, client: ClientId, room_name: Name, name: Name) {
  if @clients.at(client).room is not none { fail Refusal.already_seated }
  @clear_deserted_rooms()
  @deliver(edit tx, @rooms.get_or_insert(room_name, Room(room_name)).join(client, name))
  @clients.at_to_edit(client).room = room_name
}

fn Lobby.rejoin(edit self, edit tx: Tx, client: ClientId, room_name: Name, key: Str) {
  if @clients.at(client).room is not none { fail Refusal.already_seated }
  @clear_deserted_rooms()
  recap = @results.latest_for(room_name, key, Clock.monotonic())
    .map(found => "Your game in {room_name} has ended.\n{found.ending}")
  messages = @give_seat_back(edit tx, client, room_name, key) catch :wrong_key {
    text = recap else fail Refusal.wrong_key
    @tell(edit tx, client, "{text}Type join ROOM NAME to play again.\n")
    return
  }

  if recap is some(text) and not @rooms.at(room_name).is_playing() { @tell(edit tx, client, text) }
  @deliver(edit tx, messages)
}

// Returns what the room's players are to be told. A wrong key changes nothing.
fn Lobby.give_seat_back(
  edit self,
  edit tx: Tx,
  client: ClientId,
  room_name: Name,
  key: Str,
) -> List<Message> {
  edit room = @rooms.get_to_edit(room_name) else fail Refusal.wrong_key
  (messages, replaced) = room.rejoin(client, key)
  if replaced is some(previous) {
    @clients.at_to_edit(previous).room = none
    @hang_up(edit tx, previous, "You have rejoined on another connection.\n")
  }

  @unmark_deserted(room_name)
  @clients.at_to_edit(client).room = room_name
  messages
}

// ## Commands

pub fn Lobby.run(edit self, edit tx: Tx, client: ClientId, command: Command) {
  // A line may have been on its way in when the server decided to hang up.
  if @clients.at(client).outbox.is_last { return }
  match command {
    :blank => {}
    :help => @tell(edit tx, client, guide.help)
    :rules => @tell(edit tx, client, guide.rules())
    :quit => {
      @leave(edit tx, client)
      @hang_up(edit tx, client, "The book sighs with relief.\n")
    }
    :join(room_name, name) => @join(edit tx, client, room_name, name)
    :rejoin(room_name, key) => @rejoin(edit tx, client, room_name, key)
    :leave => {
      room_name = @clients.at(client).room else fail Refusal.not_seated
      @tell(edit tx, client, "You have left {room_name}.\n")
      @leave(edit tx, client)
    }
    :act(action) => {
      room_name = @clients.at(client).room else fail Refusal.not_seated
      @publish(edit tx, @rooms.at_to_edit(room_name).act(client, action))
    }
  }
}

pub fn Lobby.refuse(edit self, edit tx: Tx, client: ClientId, refusal: Refusal) {
  text = "! {refusal.message}\n"
  if refusal is :wrong_key { @hang_up(edit tx, client, text) } else { @tell(edit tx, client, text) }
}
