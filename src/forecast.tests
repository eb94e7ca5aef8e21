import ./magic { Outcome }
import ./page { Effect, Target }
import ./treasury { Treasure, holding }

// Seat 0 is the caster and the scribe.
fn forecast_of(fortunes: Fortunes, target: Target, effect: Effect) -> CastForecast {
  CastForecast(fortunes, Spell { target, effect, scribe: 0 }, 0)
}

fn known(seat: Seat, outcome: Outcome) -> Foreseen { :known(Hit { seat, outcome }) }

fn CastForecast.scores_after(self) -> List<Int?> { @scores.map(score => score.after) }

test "the top three treasures are named, and a fourth isn't" {
  forecast = forecast_of(Fortunes(4, holding([])), :leader, :gift)
  expect forecast.hits == [
    known(0, :gained(:crown)),
    known(1, :gained(:fiddle)),
    known(2, :gained(:key)),
    :blind_gift(3),
  ]

  expect forecast.scores_after() == [5, 3, 2, none] and not forecast.empties_hoard
}

test "a hoard that runs out below its top three is emptied, and then the spell fizzles" {
  forecast = forecast_of(Fortunes(4, holding([copy Treasure.all[..12]])), :rivals, :bounty)
  expect forecast.hits[2..] == [known(2, :gained(:key)), :blind_gift(2), known(3, :untouched)]
  expect forecast.scores_after() == [45, 10, none, 0] and forecast.empties_hoard
}

test "a fourth hit is hidden only if it's a gift" {
  fortunes = Fortunes(4, holding([[:moth], [:slipper], [:whistle], [:key]]))
  forecast = forecast_of(fortunes, :leader, :fumble)
  expect forecast.hits[3] == known(3, :dropped(:key))
  expect forecast.scores == List.filled(4, Score { now: 2, after: 0 })
}
