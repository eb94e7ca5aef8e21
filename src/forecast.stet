// What a spell would do, as far as a player may know that before it's cast. A forecast holds
// nothing of the hoard below its top three, so its wording can't give that away.
import ./book { Spell }
import ./magic { Fortunes, Hit }
import ./page { Seat }
import ./treasury { hoard_preview }

// A blind gift is a treasure from below the hoard's top three.
pub type Foreseen = known(Hit) | blind_gift(Seat)

pub data Score { now: Int, after: Int? }  // `after` is none for a player who gets a blind gift.

pub data Forecast {
  spell: Spell,
  hits: List<Foreseen>,
  scores: List<Score>,  // by seat
  empties_hoard: Bool,
}

pub fn Forecast.new(fortunes: Fortunes, spell: Spell, caster: Seat) -> Forecast {
  require caster < fortunes.players

  var after = copy fortunes
  real_hits = after.resolve(spell, caster)
  hits = List.filled_by(real_hits.size, i => foresee(real_hits[i], i))
  scores = List.filled_by(fortunes.players, seat => Score {
    now: fortunes.treasury.score(seat),
    after: if hits.has(:blind_gift(seat)) { none } else { after.treasury.score(seat) },
  })

  Forecast { spell, hits, scores, empties_hoard: after.treasury.hoard.is_empty() }
}

// A spell that gives takes one treasure off the hoard with each hit, until that's empty.
fn foresee(hit: Hit, earlier_hits: Int) -> Foreseen {
  if hit.outcome is :gained(_) and earlier_hits >= hoard_preview {
    :blind_gift(hit.seat)
  } else {
    :known(hit)
  }
}
