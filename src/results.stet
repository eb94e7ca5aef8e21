// How the latest games ended, for players who may have been cut off at the time.
import sha256
import shared_state { Queue, Visitor }
import ./command { Name }

const result_lifetime = 10m
const max_results = 1000

// `keys` are those of the players who hadn't left, and `ending` is what the table was shown.
pub data Result { room: Name, keys: List<Text>, ending: Text, ended_at: MonotonicTime }

pub type Results { oldest_first: Queue<Result> = Queue() }

pub fn Results.new() -> Results { Results {} }

pub fn Results.visit(edit self, edit visitor: Visitor) { @oldest_first.visit(edit visitor) }

pub fn Results.keep(edit self, take latest: Result) {
  @oldest_first.push_back(latest)
  if @oldest_first.size() > max_results { @oldest_first.pop_front() }
}

// The latest result that this key may be told.
pub fn Results.latest_for(self, room: Name, key: Str, now: MonotonicTime) -> Result? {
  // **Results.** One goes only to a key from that game, for that room, within ten minutes.
  claim if result is some(found) {
    found.room == room and found.keys.any(own => own == key) and now - found.ended_at < 10m
  }

  for i in reverse 0..@oldest_first.size() {
    kept = @oldest_first.get(i) else panic("the queue is that long")
    if now - kept.ended_at >= result_lifetime { break }

    // A key may still hold a seat, so the time that this takes mustn't hint at it.
    if kept.room == room and kept.keys.any(own => sha256.constant_time_eq(own, key)) { return kept }
  }

  none
}
