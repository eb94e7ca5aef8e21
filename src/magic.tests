import ./page { Target }
import ./treasury { holding }

pub fn with_treasury(fortunes: Fortunes, take treasury: Treasury) -> Fortunes {
  Fortunes { ..fortunes, treasury }
}

pub fn with_wards(fortunes: Fortunes, seats: [Seat]) -> Fortunes {
  Fortunes { ..fortunes, warded: Set.of(seats) }
}

// The scores are 6, 10, 0 and 3, and the hoard's top two are the crown and the fiddle.
fn four_players() -> Fortunes {
  Fortunes(4, holding([[:thimble, :egg], [:moth, :pearl, :kettle], [], [:clock]]))
}

// Seat 0 casts, from a left page that seat 3 contributed.
fn Fortunes.cast(edit self, target: Target, effect: Effect) -> List<(Int, Outcome)> {
  @resolve(Spell { target, effect, scribe: 3 }, 0).map(hit => (Int(hit.seat), hit.outcome))
}

fn targets(take fortunes: Fortunes, target: Target, caster: Seat) -> List<Int> {
  fortunes.resolve(Spell { target, effect: :ward, scribe: 3 }, caster).map(hit => Int(hit.seat))
}

expect targets(four_players(), :caster, 2) == [2]
expect targets(four_players(), :scribe, 2) == [3]
expect targets(four_players(), :next, 3) == [0]
expect targets(four_players(), :rivals, 2) == [3, 0, 1]
expect targets(four_players(), :leader, 0) == [1]
expect targets(four_players(), :laggard, 0) == [2]

test "everyone in a tie is hit, starting from the caster" {
  expect targets(Fortunes(3, holding([])), each(Target.leader, Target.laggard), 1) == [1, 2, 0]
  expect targets(Fortunes(3, holding([[:moth], [], [:key]])), :leader, 1) == [2, 0]
}

test "gifts come from the top of the hoard" {
  var fortunes = four_players()
  expect fortunes.cast(:laggard, :bounty) == [(2, :gained(:crown)), (2, :gained(:fiddle))]
  expect fortunes.cast(:caster, :gift) == [(0, :gained(:key))]
  expect fortunes.treasury.held_by(2) == [:fiddle, :crown]
}

test "a bounty gives what's left of the hoard" {
  var fortunes = Fortunes(2, holding([Treasure.all.filter(treasure => treasure != :key)]))
  expect fortunes.cast(:next, :bounty) == [(1, :gained(:key))]
}

test "a fumble drops the cheapest treasure on the hoard, and a curse the dearest" {
  var fortunes = four_players()
  expect fortunes.cast(:next, :fumble) == [(1, :dropped(:moth))]
  expect fortunes.cast(:next, :curse) == [(1, :dropped(:pearl))]
  expect fortunes.treasury.held_by(1) == [:kettle]
  expect fortunes.treasury.hoard.last_items(2) == [:moth, :pearl]
}

test "a filch gives the caster the cheapest treasure, and a plunder the dearest" {
  var fortunes = four_players()
  expect fortunes.cast(:rivals, :filch)
    == [(1, :robbed(:moth)), (2, :untouched), (3, :robbed(:clock))]
  expect fortunes.cast(:next, :plunder) == [(1, :robbed(:pearl))]
  expect fortunes.treasury.held_by(0) == [:thimble, :moth, :egg, :clock, :pearl]
}

test "of treasures with equal worth, the first in the table goes" {
  var fortunes = Fortunes(2, holding([[:key, :moth, :whistle]]))
  expect fortunes.cast(:caster, each(Effect.fumble, Effect.curse)) == [(0, :dropped(:moth))]
}

test "a ward stops one loss, and wards don't stack" {
  var fortunes = four_players()
  expect fortunes.cast(:next, :ward) == [(1, :warded)]
  expect fortunes.cast(:next, :ward) == [(1, :untouched)]
  expect fortunes.cast(:next, each(Effect.fumble, :curse, :filch, :plunder)) == [(1, :ward_broke)]
  expect fortunes == four_players()
}

test "a ward is kept when there's nothing to lose" {
  var fortunes = four_players()
  _ = fortunes.cast(:caster, :ward)
  _ = fortunes.cast(:laggard, :ward)
  expect fortunes.cast(:caster, :plunder) == [(0, :untouched)]
  expect fortunes.cast(:laggard, :curse) == [(2, :untouched)]
  expect fortunes.warded.size == 2
}
