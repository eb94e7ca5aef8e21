// What a spell should do to the players, as README.md gives it. Only claims use this. It calls none
// of magic.stet's code, so that a slip there can't change the rules too.
import ./book { Spell }
import ./magic { Fortunes }
import ./page { Seat }
import ./treasury { Treasure }

// ## Who a spell names

pub spec fn has_highest_score(fortunes: Fortunes, seat: Seat) -> Bool {
  every other in 0..fortunes.players {
    fortunes.treasury.points(other) <= fortunes.treasury.points(seat)
  }
}

pub spec fn has_lowest_score(fortunes: Fortunes, seat: Seat) -> Bool {
  every other in 0..fortunes.players {
    fortunes.treasury.points(other) >= fortunes.treasury.points(seat)
  }
}

pub spec fn is_named(before: Fortunes, spell: Spell, caster: Seat, seat: Seat) -> Bool {
  match spell.target {
    :caster => seat == caster
    :scribe => seat == spell.scribe
    :next => seat == if caster == before.players - 1 { 0 } else { caster + 1 }
    :rivals => seat != caster
    :leader => has_highest_score(before, seat)
    :laggard => has_lowest_score(before, seat)
  }
}

// ## What must never happen

// **Bystanders.** Nobody loses a treasure to a spell that doesn't name them.
pub spec fn spares_bystanders(
  before: Fortunes,
  after: Fortunes,
  spell: Spell,
  caster: Seat,
) -> Bool {
  every treasure: Treasure {
    if before.treasury.holder(treasure) is some(owner)
        and not is_named(before, spell, caster, owner) {
      after.treasury.holder(treasure) == owner
    }
  }
}
