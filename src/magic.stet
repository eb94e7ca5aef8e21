// What a spell does to the players.
import ./book { Spell }
import ./page { Effect, Seat, max_players }
import ./spell_rules as rules
import ./treasury { Treasure, Treasury }

pub type PlayerCount = Int where 2 <= it <= max_players

// Everything that a spell can change.
pub type Fortunes {
  pub readonly players: PlayerCount,
  pub readonly treasury: Treasury,
  pub readonly warded: Set<Seat> = Set(),
}

pub fn Fortunes.new(players: PlayerCount, take treasury: Treasury) -> Fortunes {
  Fortunes { players, treasury }
}

pub fn Fortunes.masked(self) -> Fortunes { Fortunes { ..self, treasury: @treasury.masked() } }

// What happened to one of a spell's targets.
pub type Outcome =
  | gained(Treasure)
  | dropped(Treasure)
  | robbed(Treasure)
  | warded
  | ward_broke
  | untouched

pub data Hit { seat: Seat, outcome: Outcome }

// Every seat, in the order of play.
fn Fortunes.seats_from(self, first: Seat) -> List<Seat> {
  List.filled_by(@players, i => (first + i) % @players)
}

pub fn Fortunes.is_leader(self, seat: Seat) -> Bool {
  claim result == rules.has_highest_score(self, seat)

  @seats_from(0).all(other => @treasury.score(other) <= @treasury.score(seat))
}

pub fn Fortunes.scores(self) -> List<Int> {
  List.filled_by(@players, seat => @treasury.score(seat))
}

pub fn Fortunes.lead(self, seat: Seat) -> Int { lead_of(@scores(), seat) }

// A player's score, minus the best of the others'.
pub fn lead_of(take scores: List<Int>, seat: Seat) -> Int {
  own = scores.remove(seat)
  own - (scores.max() else panic("there are at least two players"))
}

fn Fortunes.is_laggard(self, seat: Seat) -> Bool {
  claim result == rules.has_lowest_score(self, seat)

  @seats_from(0).all(other => @treasury.score(other) >= @treasury.score(seat))
}

fn Fortunes.is_target(self, spell: Spell, caster: Seat, seat: Seat) -> Bool {
  require caster < @players

  claim result == rules.is_named(self, spell, caster, seat)

  match spell.target {
    :caster => seat == caster
    :scribe => seat == spell.scribe
    :next => seat == (caster + 1) % @players
    :rivals => seat != caster
    :leader => @is_leader(seat)
    :laggard => @is_laggard(seat)
  }
}

spec fn is_unchanged(before: Fortunes, after: Fortunes, seat: Seat) -> Bool {
  after.warded.has(seat) == before.warded.has(seat) and every treasure: Treasure {
    (after.treasury.holder(treasure) == seat) == (before.treasury.holder(treasure) == seat)
  }
}

// The targets are chosen before anything changes, and are hit in turn, starting from the caster.
pub fn Fortunes.resolve(edit self, spell: Spell, caster: Seat) -> List<Hit> {
  require caster < @players

  claim rules.are_due(old self, spell, caster, result)
  claim rules.is_whole_truth(old self, self, caster, result)
  claim @treasury.hoard == rules.hoard_after(old @treasury.hoard, spell.effect, result)
  claim rules.spares_bystanders(old self, self, spell, caster)
  claim rules.enriches_rightly(old self, self, spell, caster)
  claim rules.limits_losses(old self, self)

  var hits = List<Hit>()
  targets = @seats_from(caster).filter(seat => @is_target(spell, caster, seat))
  spec seats = targets.map(seat => Int(seat))
  spec hoard = @treasury.hoard
  prove @seats_from(caster).map(seat => Int(seat))
    == range_list(caster, @players) + range_list(0, caster)
  prove seats == rules.named_seats(self, spell, caster)
  prove targets.all_distinct(seat => seat)
  prove every i in 1..targets.size { targets[i] != caster }
  for at, seat in targets {
    invariant every i in at..targets.size { is_unchanged(old self, self, targets[i]) }
    invariant hits.map(hit => Int(hit.seat))
      == rules.seats_hit(seats[..at], spell.effect, hoard.size)
    invariant every hit in hits { targets[..at].has(hit.seat) }
    invariant if spell.effect is :bounty { min(hits.size, hoard.size) == min(2 * at, hoard.size) }
    invariant every i, hit in hits { rules.is_due(old self, spell.effect, caster, i, hit) }
    invariant rules.is_whole_truth(old self, self, caster, hits)
    invariant @treasury.hoard == rules.hoard_after(hoard, spell.effect, hits)

    spec earlier = hits
    prove is_unchanged(old self, self, seat)
    more = @affect(spell.effect, caster, seat).map(outcome => Hit { seat, outcome })
    prove every i, hit in more {
      rules.is_due(old self, spell.effect, caster, earlier.size + i, hit)
    }

    prove every hit in more { rules.has_happened(old self, self, caster, hit) }
    prove every hit in earlier { rules.has_happened(old self, self, caster, hit) }
    hits += more
  }

  hits
}

fn Fortunes.affect(edit self, effect: Effect, caster: Seat, seat: Seat) -> List<Outcome> {
  spec hits = result.map(outcome => Hit { seat, outcome })
  claim result.size == if effect is :bounty and old @treasury.hoard.size >= 2 { 2 } else { 1 }
  claim every i, hit in hits { rules.is_due(old self, effect, caster, i, hit) }
  claim rules.is_whole_truth(old self, self, caster, hits)
  claim @treasury.hoard == rules.hoard_after(old @treasury.hoard, effect, hits)
  claim every treasure: Treasure {
    if old @treasury.holder(treasure) is some(owner) and owner != seat {
      @treasury.holder(treasure) == owner
    }
  }

  match effect {
    :gift => [@award(seat)]
    :bounty if @treasury.hoard.size >= 2 => [@award(seat), @award(seat)]
    :bounty => [@award(seat)]
    :ward => [if @warded.add(seat) { :warded } else { :untouched }]
    :fumble => [@strip(seat, @cheapest(seat), thief: none)]
    :curse => [@strip(seat, @dearest(seat), thief: none)]
    :filch => [@strip(seat, @cheapest(seat), thief: caster)]
    :plunder => [@strip(seat, @dearest(seat), thief: caster)]
  }
}

fn Fortunes.cheapest(self, seat: Seat) -> Treasure? {
  claim if result is some(treasure) {
    rules.is_cheapest(self, seat, treasure)
  } else {
    rules.has_nothing(self, seat)
  }

  @treasury.held_by(seat).min_by(treasure => treasure.worth)
}

fn Fortunes.dearest(self, seat: Seat) -> Treasure? {
  claim if result is some(treasure) {
    rules.is_dearest(self, seat, treasure)
  } else {
    rules.has_nothing(self, seat)
  }

  @treasury.held_by(seat).max_by(treasure => treasure.worth)
}

fn Fortunes.award(edit self, seat: Seat) -> Outcome {
  :gained(@treasury.award(seat) else return :untouched)
}

// Takes a treasure from a player, for the thief or else for the hoard. A ward is only used up if it
// saves something.
fn Fortunes.strip(edit self, seat: Seat, chosen: Treasure?, thief: Seat?) -> Outcome {
  treasure = chosen else return :untouched
  if thief == seat { return :untouched }
  if @warded.has(seat) {
    @warded.swap_remove(seat)
    return :ward_broke
  }

  if thief is some(new_holder) {
    @treasury.hand_over(treasure, new_holder)
    :robbed(treasure)
  } else {
    @treasury.put_back(treasure)
    :dropped(treasure)
  }
}
