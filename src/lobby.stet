// The state that all connections share: the rooms, and what each client has yet to be sent. A
// command runs on a draft, so if it's refused or panics, the state stays as it was.
import shared_state { SharedState, Table, Tx, Visitor }
import tasks
import ./command { Command, Name }
import ./guide
import ./refusal { Refusal }
import ./room { ClientId, Message, Room }

pub const max_outbox_size = 64 << 10  // A client that falls further behind is disconnected.
const output_added = tasks.Notify.new()

// If `is_last` is set, the connection ends once the text is sent.
pub data Outbox { text: Text = "", is_last: Bool = false }
data Client { room: Name? = none, outbox: Outbox = Outbox {} }

pub shared port Shared = SharedState<Lobby>

pub type Lobby {
  clients: Table<ClientId, Client> = Table(),
  rooms: Table<Name, Room> = Table(),
  next_client: Int = 0,
}

fn Lobby.visit_tables(edit self, edit visitor: Visitor) {
  @clients.visit(edit visitor)
  @rooms.visit(edit visitor)
}

pub fn new() -> SharedState<Lobby> { shared_state.new(Lobby {}, Lobby.visit_tables) }

// ## Output

pub fn output_signal(client: ClientId) -> tasks.Notify { output_added.derive(Int(client)) }

fn Lobby.tell(edit self, edit tx: Tx, client: ClientId, text: Str) {
  edit outbox = @clients.at_to_edit(client).outbox
  if outbox.is_last { return }
  outbox.is_last = outbox.text.size + text.size > max_outbox_size
  outbox.text.add(if outbox.is_last { "You fell too far behind.\n" } else { text })
  tx.wake_all(output_signal(client))
}

fn Lobby.hang_up(edit self, edit tx: Tx, client: ClientId, last_words: Str) {
  @tell(edit tx, client, last_words)
  @clients.at_to_edit(client).outbox.is_last = true
}

fn Lobby.deliver(edit self, edit tx: Tx, messages: [Message]) {
  for message in messages { @tell(edit tx, message.to, message.text) }
}

pub fn Lobby.has_output(self, client: ClientId) -> Bool { @clients.at(client).outbox.text != "" }

pub fn Lobby.take_output(edit self, client: ClientId) -> Outbox {
  replace(edit @clients.at_to_edit(client).outbox, Outbox {})
}

// ## Coming and going

pub fn Lobby.connect(edit self) -> ClientId {
  client = ClientId(@next_client)
  @next_client += 1
  @clients.put(client, Client {})
  client
}

pub fn Lobby.disconnect(edit self, edit tx: Tx, client: ClientId) {
  @leave(edit tx, client)
  @clients.remove(client)
}

fn Lobby.join(edit self, edit tx: Tx, client: ClientId, room_name: Name, name: Name) {
  if @clients.at(client).room is not none { fail Refusal.already_seated }
  @deliver(edit tx, @rooms.get_or_insert(room_name, Room()).join(client, name))
  @clients.at_to_edit(client).room = room_name
}

fn Lobby.leave(edit self, edit tx: Tx, client: ClientId) {
  room_name = @clients.at_to_edit(client).room.take() else return
  @deliver(edit tx, @rooms.at_to_edit(room_name).leave(client))
  if @rooms.at(room_name).is_empty() { @rooms.remove(room_name) }
}

// ## Commands

pub fn Lobby.run(edit self, edit tx: Tx, client: ClientId, command: Command) {
  match command {
    :blank => {}
    :help => @tell(edit tx, client, guide.help)
    :rules => @tell(edit tx, client, guide.rules())
    :quit => {
      @leave(edit tx, client)
      @hang_up(edit tx, client, "The book sighs with relief.\n")
    }
    :join(room_name, name) => @join(edit tx, client, room_name, name)
    :leave => {
      room_name = @clients.at(client).room else fail Refusal.not_seated
      @tell(edit tx, client, "You have left {room_name}.\n")
      @leave(edit tx, client)
    }
    :act(action) => {
      room_name = @clients.at(client).room else fail Refusal.not_seated
      @deliver(edit tx, @rooms.at_to_edit(room_name).act(client, action))
    }
  }
}

pub fn Lobby.refuse(edit self, edit tx: Tx, client: ClientId, refusal: Refusal) {
  @tell(edit tx, client, "! {refusal.message}\n")
}
