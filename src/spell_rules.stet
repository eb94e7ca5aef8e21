// What a spell should do to the players, as README.md gives it. Only claims use this. It calls none
// of magic.stet's code, so that a slip there can't change the rules too.
import ./book { Spell }
import ./magic { Fortunes, Hit }
import ./page { Effect, Seat }
import ./treasury { Treasure }

// ## Who a spell names

pub spec fn has_highest_score(fortunes: Fortunes, seat: Seat) -> Bool {
  every other in 0..fortunes.players {
    fortunes.treasury.points(other) <= fortunes.treasury.points(seat)
  }
}

pub spec fn has_lowest_score(fortunes: Fortunes, seat: Seat) -> Bool {
  every other in 0..fortunes.players {
    fortunes.treasury.points(other) >= fortunes.treasury.points(seat)
  }
}

pub spec fn is_named(before: Fortunes, spell: Spell, caster: Seat, seat: Seat) -> Bool {
  match spell.target {
    :caster => seat == caster
    :scribe => seat == spell.scribe
    :next => seat == if caster == before.players - 1 { 0 } else { caster + 1 }
    :rivals => seat != caster
    :leader => has_highest_score(before, seat)
    :laggard => has_lowest_score(before, seat)
  }
}

// The seats that a spell names, in the order of play from the caster.
pub spec fn named_seats(before: Fortunes, spell: Spell, caster: Seat) -> [Int] {
  (range_list(caster, before.players) + range_list(0, caster)).filter(
    seat => Seat.of(seat) is some(named) and is_named(before, spell, caster, named)
  )
}

// ## What it does to each

// Each target is hit once, except that a bounty hits twice while the hoard has two to give.
pub spec fn seats_hit(targets: [Int], effect: Effect, hoard_size: Int) -> [Int] {
  last = targets.last() else return []
  is_doubled = effect is :bounty and 2 * targets.size <= hoard_size
  seats_hit(targets[..targets.size - 1], effect, hoard_size)
    + if is_doubled { [last, last] } else { [last] }
}

// Of equals, the first in the table of treasures is picked.
pub spec fn is_cheapest(fortunes: Fortunes, seat: Seat, picked: Treasure) -> Bool {
  fortunes.treasury.holder(picked) == seat and every other: Treasure {
    if fortunes.treasury.holder(other) == seat {
      picked.worth < other.worth or (picked.worth == other.worth and Int(picked) <= Int(other))
    }
  }
}

pub spec fn is_dearest(fortunes: Fortunes, seat: Seat, picked: Treasure) -> Bool {
  fortunes.treasury.holder(picked) == seat and every other: Treasure {
    if fortunes.treasury.holder(other) == seat {
      picked.worth > other.worth or (picked.worth == other.worth and Int(picked) <= Int(other))
    }
  }
}

pub spec fn has_nothing(fortunes: Fortunes, seat: Seat) -> Bool {
  every treasure: Treasure { fortunes.treasury.holder(treasure) != seat }
}

// Whether this is what the effect should do to its target, after `earlier` hits of the same spell.
pub spec fn is_due(before: Fortunes, effect: Effect, caster: Seat, earlier: Int, hit: Hit) -> Bool {
  Hit { seat, outcome } = hit
  hoard = before.treasury.hoard
  match effect {
    :gift | :bounty if 0 <= earlier < hoard.size =>
      outcome == :gained(hoard[hoard.size - 1 - earlier])
    :gift | :bounty => outcome is :untouched
    :ward if before.warded.has(seat) => outcome is :untouched
    :ward => outcome is :warded
    :filch | :plunder if seat == caster => outcome is :untouched
    _ if has_nothing(before, seat) => outcome is :untouched
    _ if before.warded.has(seat) => outcome is :ward_broke
    :fumble => outcome is :dropped(treasure) and is_cheapest(before, seat, treasure)
    :curse => outcome is :dropped(treasure) and is_dearest(before, seat, treasure)
    :filch => outcome is :robbed(treasure) and is_cheapest(before, seat, treasure)
    :plunder => outcome is :robbed(treasure) and is_dearest(before, seat, treasure)
  }
}

// **Effects.** The spell hits everyone it names and nobody else, and does to each what it says.
pub spec fn are_due(before: Fortunes, spell: Spell, caster: Seat, hits: [Hit]) -> Bool {
  hits.map(hit => Int(hit.seat))
      == seats_hit(named_seats(before, spell, caster), spell.effect, before.treasury.hoard.size)
    and every i, hit in hits { is_due(before, spell.effect, caster, i, hit) }
}

// ## What the players are told

pub spec fn has_happened(before: Fortunes, after: Fortunes, caster: Seat, hit: Hit) -> Bool {
  match hit.outcome {
    :gained(treasure) =>
      before.treasury.holder(treasure) is none and after.treasury.holder(treasure) == hit.seat
    :dropped(treasure) =>
      before.treasury.holder(treasure) == hit.seat and after.treasury.holder(treasure) is none
    :robbed(treasure) =>
      before.treasury.holder(treasure) == hit.seat and after.treasury.holder(treasure) == caster
    :warded => not before.warded.has(hit.seat) and after.warded.has(hit.seat)
    :ward_broke => before.warded.has(hit.seat) and not after.warded.has(hit.seat)
    :untouched => true
  }
}

pub spec fn tells_of_treasure(hit: Hit, treasure: Treasure) -> Bool {
  hit.outcome is :gained(told) | :dropped(told) | :robbed(told) and told == treasure
}

pub spec fn tells_of_ward(hit: Hit, seat: Seat) -> Bool {
  hit.seat == seat and hit.outcome is :warded | :ward_broke
}

// **Reports.** All that's reported happened, and no treasure or ward changed without a report.
pub spec fn is_whole_truth(before: Fortunes, after: Fortunes, caster: Seat, hits: [Hit]) -> Bool {
  (every hit in hits { has_happened(before, after, caster, hit) })
    and (every treasure: Treasure {
      after.treasury.holder(treasure) == before.treasury.holder(treasure)
        or any hit in hits { tells_of_treasure(hit, treasure) }
    })
    and every seat: Seat {
      after.warded.has(seat) == before.warded.has(seat)
        or any hit in hits { tells_of_ward(hit, seat) }
    }
}

// Gifts come off the top of the hoard, and what's dropped goes on top. The rest stays in order.
pub spec fn hoard_after(hoard: [Treasure], effect: Effect, hits: [Hit]) -> [Treasure] {
  if effect is :gift | :bounty { return hoard[..max(hoard.size - hits.size, 0)] }
  hoard + hits.flat_map(hit => if hit.outcome is :dropped(treasure) { [treasure] } else { [] })
}

// ## What must never happen

// **Bystanders.** Nobody loses a treasure to a spell that doesn't name them.
pub spec fn spares_bystanders(
  before: Fortunes,
  after: Fortunes,
  spell: Spell,
  caster: Seat,
) -> Bool {
  every treasure: Treasure {
    if before.treasury.holder(treasure) is some(owner)
        and not is_named(before, spell, caster, owner) {
      after.treasury.holder(treasure) == owner
    }
  }
}

// **Gains.** A treasure comes to a player only as a gift from the hoard to someone who is named, or
// as a theft by the caster.
pub spec fn enriches_rightly(
  before: Fortunes,
  after: Fortunes,
  spell: Spell,
  caster: Seat,
) -> Bool {
  every treasure: Treasure {
    was_with = before.treasury.holder(treasure)
    if after.treasury.holder(treasure) is some(gainer) and was_with != gainer {
      gainer < before.players
        and if was_with is none {
          spell.effect is :gift | :bounty and is_named(before, spell, caster, gainer)
        } else {
          spell.effect is :filch | :plunder and gainer == caster
        }
    }
  }
}

pub spec fn is_lost(before: Fortunes, after: Fortunes, seat: Seat, treasure: Treasure) -> Bool {
  before.treasury.holder(treasure) == seat and after.treasury.holder(treasure) != seat
}

// **Losses.** One spell never costs a player two treasures, or a warded player any.
pub spec fn limits_losses(before: Fortunes, after: Fortunes) -> Bool {
  every seat: Seat {
    every treasure: Treasure {
      if is_lost(before, after, seat, treasure) {
        not before.warded.has(seat) and every other: Treasure {
          if is_lost(before, after, seat, other) { other == treasure }
        }
      }
    }
  }
}
