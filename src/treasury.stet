// The enchanted treasures, and who has each one.
import random
import ./page { Seat }

pub const pair_bonus = 2         // for each two treasures that share a charm
pub const visible_treasures = 3  // how many of the hoard's top treasures everyone sees

pub type Charm = moon | ember | tide | thorn

pub table Treasure | title: Str      | charm: Charm | worth: u8 {
  thimble          | "Moon Thimble"  | :moon        | 1
  moth             | "Moon Moth"     | :moon        | 2
  ladder           | "Moon Ladder"   | :moon        | 3
  mirror           | "Moon Mirror"   | :moon        | 5
  spoon            | "Ember Spoon"   | :ember       | 1
  slipper          | "Ember Slipper" | :ember       | 2
  kettle           | "Ember Kettle"  | :ember       | 3
  egg              | "Ember Egg"     | :ember       | 5
  button           | "Tide Button"   | :tide        | 1
  whistle          | "Tide Whistle"  | :tide        | 2
  clock            | "Tide Clock"    | :tide        | 3
  pearl            | "Tide Pearl"    | :tide        | 5
  comb             | "Thorn Comb"    | :thorn       | 1
  key              | "Thorn Key"     | :thorn       | 2
  fiddle           | "Thorn Fiddle"  | :thorn       | 3
  crown            | "Thorn Crown"   | :thorn       | 5
}

pub type Treasury {
  pub readonly hoard: List<Treasure>,  // The last one is on top.
  holders: Map<Treasure, Seat>,
}
  // **Treasures.** Each one is either in the hoard, once, or with one player.
  claim every treasure: Treasure {
    @hoard.count(each => each == treasure) == if @holders.has(treasure) { 0 } else { 1 }
  }

pub fn Treasury.new(edit rng: random.Rng) -> Treasury {
  var hoard: List<Treasure> = copy Treasure.all
  rng.shuffle(edit hoard)
  Treasury { hoard, holders: Map() }
}

// The same treasury, but with the part of the hoard that nobody sees in the table's order.
pub fn Treasury.masked(self) -> Treasury {
  claim result.looks_like(self) and result.hoard.size == @hoard.size

  top = @hoard.last_items(visible_treasures)
  buried = Treasure.all.filter(treasure => not @holders.has(treasure) and not top.has(treasure))
  prove @hoard == @hoard[..@hoard.size - top.size] + top
  prove every treasure: Treasure { Treasure.all.count(each => each == treasure) == 1 }
  prove every treasure: Treasure {
    top.count(each => each == treasure) <= @hoard.count(each => each == treasure)
  }

  prove every treasure: Treasure {
    buried.count(each => each == treasure)
      == if @holders.has(treasure) or top.has(treasure) { 0 } else { 1 }
  }

  masked = Treasury { hoard: buried + top, holders: @holders }
  proof hoards_are_as_large(masked, self)
  masked
}

proof fn hoards_are_as_large(a: Treasury, b: Treasury) {
  require identical(a.holders, b.holders)

  claim a.hoard.size == b.hoard.size

  prove every treasure: Treasure {
    a.hoard.count(each => each == treasure) == b.hoard.count(each => each == treasure)
  }

  prove every treasure: Treasure { a.hoard.count_of(treasure) == b.hoard.count_of(treasure) }

  permutation_size(a.hoard, b.hoard)
}

// Whether the two differ at most in the hoard below its top three.
pub spec fn Treasury.looks_like(self, other: Treasury) -> Bool {
  identical(@holders, other.holders) and @hoard.last_items(3) == other.hoard.last_items(3)
}

pub fn Treasury.holder(self, treasure: Treasure) -> Seat? { @holders.get(treasure) }

pub fn Treasury.held_by(self, seat: Seat) -> List<Treasure> {
  claim every treasure: Treasure { result.has(treasure) == (@holder(treasure) == seat) }

  // They're in the table's order, which settles ties.
  claim every i, earlier in result {
    every later in result[i..] { Int(earlier) <= Int(later) }
  }

  prove every i, treasure in Treasure.all { Int(treasure) == i }
  Treasure.all.filter(treasure => @holder(treasure) == seat)
}

// A player scores each treasure's worth, and 2 more for each pair that shares a charm.
pub spec fn Treasury.points(self, seat: Seat) -> Int {
  opaque

  held = Treasure.all.filter(treasure => @holder(treasure) == seat)
  pairs = held.count(treasure => treasure.charm == :moon) / 2
    + held.count(treasure => treasure.charm == :ember) / 2
    + held.count(treasure => treasure.charm == :tide) / 2
    + held.count(treasure => treasure.charm == :thorn) / 2
  held.sum(treasure => treasure.worth) + 2 * pairs
}

pub fn Treasury.score(self, seat: Seat) -> Int {
  claim result == @points(seat)

  held = @held_by(seat)
  pairs = Charm.all.sum(charm => held.count(treasure => treasure.charm == charm) / 2)
  prove held == Treasure.all.filter(treasure => @holder(treasure) == seat)
  prove Charm.all == [Charm.moon, :ember, :tide, :thorn]
  prove pairs
    == held.count(treasure => treasure.charm == :moon) / 2
      + held.count(treasure => treasure.charm == :ember) / 2
      + held.count(treasure => treasure.charm == :tide) / 2
      + held.count(treasure => treasure.charm == :thorn) / 2
  prove held.sum(treasure => Int(treasure.worth)) == held.sum(treasure => treasure.worth)
  held.sum(treasure => Int(treasure.worth)) + pair_bonus * pairs
}

// Gives a player the top of the hoard, unless it's empty.
pub fn Treasury.award(edit self, seat: Seat) -> Treasure? {
  treasure = try @hoard.pop()
  @holders[treasure] = seat
  treasure
}

pub fn Treasury.hand_over(edit self, treasure: Treasure, to: Seat) {
  require @holder(treasure) is not none

  @holders[treasure] = to
}

pub fn Treasury.put_back(edit self, treasure: Treasure) {
  require @holder(treasure) is not none

  @holders.swap_remove(treasure)
  @hoard.push(treasure)
}
