// Proves that a forecast doesn't depend on the order of the hoard below its top three. The proofs
// in sure_endings.stet build on this, but the server never runs it.
part of forecast

import ./page { Effect }
import ./spell_rules as rules
import ./treasury { Treasure }

// The two differ at most in the order of the hoard below its top three. The board shows its size.
spec fn alike_but_for_buried(a: Fortunes, b: Fortunes) -> Bool {
  a.players == b.players
    and identical(a.warded, b.warded)
    and a.treasury.looks_like(b.treasury)
    and a.treasury.hoard.size == b.treasury.hoard.size
}

spec fn holds_the_same(a: Fortunes, b: Fortunes, seat: Seat) -> Bool {
  every treasure: Treasure {
    (a.treasury.holder(treasure) == seat) == (b.treasury.holder(treasure) == seat)
  }
}

proof fn scores_agree(a: Fortunes, b: Fortunes, seat: Seat) {
  require holds_the_same(a, b, seat)

  claim a.treasury.points(seat) == b.treasury.points(seat)
}

proof fn targets_agree(a: Fortunes, b: Fortunes, spell: Spell, caster: Seat) {
  require alike_but_for_buried(a, b)

  claim rules.named_seats(a, spell, caster) == rules.named_seats(b, spell, caster)

  prove every seat: Seat { a.treasury.points(seat) == b.treasury.points(seat) } by {
    scores_agree(a, b, seat)
  }

  prove every seat: Seat {
    rules.is_named(a, spell, caster, seat) == rules.is_named(b, spell, caster, seat)
  }

  filter_same(
    range_list(caster, a.players) + range_list(0, caster),
    seat => Seat.of(seat) is some(named) and rules.is_named(a, spell, caster, named),
    seat => Seat.of(seat) is some(named) and rules.is_named(b, spell, caster, named),
  )
}

// The two hits are the same, unless both are buried gifts to the same seat.
spec fn hits_look_alike(a: Fortunes, b: Fortunes, one: Hit, other: Hit) -> Bool {
  one.seat == other.seat
    and is_buried_gift(a, one) == is_buried_gift(b, other)
    and (is_buried_gift(a, one) or one == other)
}

proof fn outcomes_agree(
  a: Fortunes,
  b: Fortunes,
  effect: Effect,
  caster: Seat,
  earlier: Int,
  one: Hit,
  other: Hit,
) {
  require alike_but_for_buried(a, b) and one.seat == other.seat
  require rules.is_due(a, effect, caster, earlier, one)
  require rules.is_due(b, effect, caster, earlier, other)

  claim hits_look_alike(a, b, one, other)

  prove a.treasury.hoard.all_distinct(treasure => treasure)
  prove b.treasury.hoard.all_distinct(treasure => treasure)
  prove is_buried_gift(a, one) == (one.outcome is :gained(_) and earlier >= 3)
  prove is_buried_gift(b, other) == (other.outcome is :gained(_) and earlier >= 3)
  prove holds_the_same(a, b, one.seat)
  prove rules.has_nothing(a, one.seat) == rules.has_nothing(b, one.seat)
  prove hits_look_alike(a, b, one, other) by { cases effect }
}

proof fn results_agree(
  a: Fortunes,
  b: Fortunes,
  after_a: Fortunes,
  after_b: Fortunes,
  hits_a: [Hit],
  hits_b: [Hit],
  caster: Seat,
  seat: Seat,
) {
  require alike_but_for_buried(a, b) and hits_a.size == hits_b.size
  require every i in 0..hits_a.size { hits_look_alike(a, b, hits_a[i], hits_b[i]) }
  require rules.is_whole_truth(a, after_a, caster, hits_a)
  require rules.is_whole_truth(b, after_b, caster, hits_b)

  claim if not any hit in hits_a { hit.seat == seat and is_buried_gift(a, hit) } {
    after_a.treasury.points(seat) == after_b.treasury.points(seat)
  }

  if not any hit in hits_a { hit.seat == seat and is_buried_gift(a, hit) } {
    prove holds_the_same(after_a, after_b, seat)
    scores_agree(after_a, after_b, seat)
  }
}

// **Buried treasures.** A spell has the same forecast, whatever lies below the top three.
pub fn forecast_hides_buried(a: Fortunes, b: Fortunes, spell: Spell, caster: Seat) -> Bool {
  proved require caster < a.players and alike_but_for_buried(a, b)

  claim result

  var after_a = copy a, after_b = copy b
  hits_a = after_a.resolve(spell, caster)
  hits_b = after_b.resolve(spell, caster)
  proof targets_agree(a, b, spell, caster)
  prove hits_a.map(hit => Int(hit.seat)) == hits_b.map(hit => Int(hit.seat))
  prove hits_a.size == hits_b.size
  prove every i, hit in hits_a { hit.seat == hits_b[i].seat }
  prove every i in 0..hits_a.size { hits_look_alike(a, b, hits_a[i], hits_b[i]) } by {
    outcomes_agree(a, b, spell.effect, caster, i, hits_a[i], hits_b[i])
  }

  prove if spell.effect is not :gift | :bounty { hits_a == hits_b }
  prove after_a.treasury.hoard.size == after_b.treasury.hoard.size
  prove every seat: Seat {
    if not any hit in hits_a { hit.seat == seat and is_buried_gift(a, hit) } {
      after_a.treasury.points(seat) == after_b.treasury.points(seat)
    }
  } by {
    results_agree(a, b, after_a, after_b, hits_a, hits_b, caster, seat)
  }

  prove every seat: Seat { a.treasury.points(seat) == b.treasury.points(seat) } by {
    scores_agree(a, b, seat)
  }

  first = CastForecast(a, spell, caster)
  second = CastForecast(b, spell, caster)
  prove first.foretells(a, after_a, hits_a) and second.foretells(b, after_b, hits_b)
  prove first.hits == second.hits
  prove every seat: Seat {
    (any hit in hits_a { hit.seat == seat and is_buried_gift(a, hit) })
      == any hit in hits_b { hit.seat == seat and is_buried_gift(b, hit) }
  }

  prove every seat in 0..a.players { first.scores[seat] == second.scores[seat] }
  prove first.scores == second.scores
  first == second
}
