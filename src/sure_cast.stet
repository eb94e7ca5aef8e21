// A cast is sure for a player if they know both of its pages, and it would hand out nothing from
// below the hoard's top three. Those are the casts whose forecast gives every score. Both levels of
// computer go by this.
import ./game { Game }

// How things would stand after the cast.
pub data SureCast { scores: List<Int>, empties_hoard: Bool }

// Returns none unless the player whose turn it is could make the cast, and it's sure for them.
pub fn sure_cast(game: Game, opening: Int) -> SureCast? {
  forecast = game.forecast_cast(game.current_seat(), opening) catch _ { return none }
  if not forecast.scores.all(score => score.after is not none) { return none }
  SureCast {
    scores: forecast.scores.map(score => score.after else panic("the cast is sure")),
    empties_hoard: forecast.empties_hoard,
  }
}
