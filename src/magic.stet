// What a spell does to the players.
import ./book { Spell }
import ./page { Effect, Seat, max_players }
import ./spell_rules as rules
import ./treasury { Treasure, Treasury }

pub type PlayerCount = Int where 2 <= it <= max_players

// Everything that a spell can change.
pub type Fortunes {
  pub readonly players: PlayerCount,
  pub readonly treasury: Treasury,
  pub readonly warded: Set<Seat> = Set(),
}

pub fn Fortunes.new(players: PlayerCount, take treasury: Treasury) -> Fortunes {
  Fortunes { players, treasury }
}

// What happened to one of a spell's targets.
pub type Outcome =
  | gained(Treasure)
  | dropped(Treasure)
  | robbed(Treasure)
  | warded
  | ward_broke
  | untouched

pub data Hit { seat: Seat, outcome: Outcome }

// Every seat, in the order of play.
fn Fortunes.seats_from(self, first: Seat) -> List<Seat> {
  List.filled_by(@players, i => (first + i) % @players)
}

pub fn Fortunes.is_leader(self, seat: Seat) -> Bool {
  claim result == rules.has_highest_score(self, seat)

  @seats_from(0).all(other => @treasury.score(other) <= @treasury.score(seat))
}

fn Fortunes.is_laggard(self, seat: Seat) -> Bool {
  claim result == rules.has_lowest_score(self, seat)

  @seats_from(0).all(other => @treasury.score(other) >= @treasury.score(seat))
}

fn Fortunes.is_target(self, spell: Spell, caster: Seat, seat: Seat) -> Bool {
  require caster < @players

  claim result == rules.is_named(self, spell, caster, seat)

  match spell.target {
    :caster => seat == caster
    :scribe => seat == spell.scribe
    :next => seat == (caster + 1) % @players
    :rivals => seat != caster
    :leader => @is_leader(seat)
    :laggard => @is_laggard(seat)
  }
}

// The targets are chosen before anything changes, and are hit in turn, starting from the caster.
pub fn Fortunes.resolve(edit self, spell: Spell, caster: Seat) -> List<Hit> {
  require caster < @players

  claim rules.spares_bystanders(old self, self, spell, caster)

  var hits = List<Hit>()
  targets = @seats_from(caster).filter(seat => @is_target(spell, caster, seat))
  for seat in targets {
    for outcome in @affect(spell.effect, caster, seat) { hits.push(Hit { seat, outcome }) }
  }

  hits
}

fn Fortunes.affect(edit self, effect: Effect, caster: Seat, seat: Seat) -> List<Outcome> {
  claim every treasure: Treasure {
    if old @treasury.holder(treasure) is some(owner) and owner != seat {
      @treasury.holder(treasure) == owner
    }
  }

  match effect {
    :gift => [@award(seat)]
    :bounty if @treasury.hoard.size >= 2 => [@award(seat), @award(seat)]
    :bounty => [@award(seat)]
    :ward => [if @warded.add(seat) { :warded } else { :untouched }]
    :fumble => [@strip(seat, @cheapest(seat), thief: none)]
    :curse => [@strip(seat, @dearest(seat), thief: none)]
    :filch => [@strip(seat, @cheapest(seat), thief: caster)]
    :plunder => [@strip(seat, @dearest(seat), thief: caster)]
  }
}

fn Fortunes.cheapest(self, seat: Seat) -> Treasure? {
  @treasury.held_by(seat).min_by(treasure => treasure.worth)
}

fn Fortunes.dearest(self, seat: Seat) -> Treasure? {
  @treasury.held_by(seat).max_by(treasure => treasure.worth)
}

fn Fortunes.award(edit self, seat: Seat) -> Outcome {
  :gained(@treasury.award(seat) else return :untouched)
}

// Takes a treasure from a player, for the thief or else for the hoard. A ward is only used up if it
// saves something.
fn Fortunes.strip(edit self, seat: Seat, chosen: Treasure?, thief: Seat?) -> Outcome {
  treasure = chosen else return :untouched
  if thief == seat { return :untouched }
  if @warded.has(seat) {
    @warded.swap_remove(seat)
    return :ward_broke
  }

  if thief is some(new_holder) {
    @treasury.hand_over(treasure, new_holder)
    :robbed(treasure)
  } else {
    @treasury.put_back(treasure)
    :dropped(treasure)
  }
}
