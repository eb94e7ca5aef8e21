// A forecast is the answer to `try`: what a move would do, as far as a player may know that before
// it's made. It holds no treasure from below the hoard's top three, so its wording can't name one.
part buried

import ./book { Book, Spell }
import ./magic { Fortunes, Hit }
import ./page { Seat }
import ./treasury { visible_treasures }

// An insert or a refold shows the book that it would leave. For a cast, that would give away the
// fright, so it shows only what the spell would do.
pub type Forecast = book(Book) | cast(opening: Int, CastForecast)

// A blind gift is a treasure from below the hoard's top three.
pub type Foreseen = known(Hit) | blind_gift(Seat)

pub data Score { now: Int, after: Int? }  // `after` is none for a player who gets a blind gift.

pub data CastForecast {
  spell: Spell,
  hits: List<Foreseen>,
  scores: List<Score>,  // by seat
  empties_hoard: Bool,
}

pub fn CastForecast.new(fortunes: Fortunes, spell: Spell, caster: Seat) -> CastForecast {
  require caster < fortunes.players

  var after = copy fortunes
  hits = after.resolve(spell, caster)
  summarize(spell, hits, fortunes, after)
}

fn summarize(spell: Spell, real_hits: [Hit], before: Fortunes, after: Fortunes) -> CastForecast {
  proved require gives_from_top(before, real_hits)

  claim result.spell == spell and result.foretells(before, after, real_hits)

  prove every i, hit in real_hits {
    is_buried_gift(before, hit) == (hit.outcome is :gained(_) and i >= 3)
  }

  hits = List.filled_by(real_hits.size, i => foresee(real_hits[i], i))
  prove every seat: Seat {
    hits.has(:blind_gift(seat))
      == any hit in real_hits { hit.seat == seat and is_buried_gift(before, hit) }
  }

  scores = List.filled_by(before.players, seat => Score {
    now: before.treasury.score(seat),
    after: if hits.has(:blind_gift(seat)) { none } else { after.treasury.score(seat) },
  })

  CastForecast { spell, hits, scores, empties_hoard: after.treasury.hoard.is_empty() }
}

// A spell that gives takes one treasure off the hoard with each hit, until that's empty.
fn foresee(hit: Hit, earlier_hits: Int) -> Foreseen {
  if hit.outcome is :gained(_) and earlier_hits >= visible_treasures {
    :blind_gift(hit.seat)
  } else {
    :known(hit)
  }
}

// ## What a forecast should say

spec fn gives_from_top(before: Fortunes, hits: [Hit]) -> Bool {
  hoard = before.treasury.hoard
  every i, hit in hits {
    if hit.outcome is :gained(treasure) { i < hoard.size and treasure == hoard[hoard.size - 1 - i] }
  }
}

pub spec fn is_buried_gift(before: Fortunes, hit: Hit) -> Bool {
  hit.outcome is :gained(treasure) and not before.treasury.hoard.last_items(3).has(treasure)
}

// The forecast has each of these hits, every score and whether the hoard is emptied. All that it
// leaves out is a treasure from below the top three, and the new score of whoever gets one.
pub spec fn CastForecast.foretells(self, before: Fortunes, after: Fortunes, hits: [Hit]) -> Bool {
  @hits.size == hits.size
    and (every i, hit in hits {
      @hits[i] == if is_buried_gift(before, hit) { :blind_gift(hit.seat) } else { :known(hit) }
    })
    and @scores.size == before.players
    and (every seat in 0..before.players {
      @scores[seat].now == before.treasury.points(seat)
        and if any hit in hits { hit.seat == seat and is_buried_gift(before, hit) } {
          @scores[seat].after is none
        } else {
          @scores[seat].after == after.treasury.points(seat)
        }
    })
    and @empties_hoard == after.treasury.hoard.is_empty()
}
