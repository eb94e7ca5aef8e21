// Proves that trying a cast tells a player what the cast would do. The server never runs this code.
part of game

// **A forecast comes true.** If the asker is handed the turn and makes the cast, it's accepted, and
// does what was foretold.
pub fn forecast_comes_true(game: Game, caster: Seat, opening: Int) -> ProofOnly<Bool>
    fails nothing {
  proved require caster < game.fortunes.players and not game.is_over()

  claim result

  foretold = game.forecast_cast(caster, opening) catch _ { return proof_only(true) }
  var after = copy game
  if after.current_seat() != caster { after.turns_taken = caster }
  event = after.play(caster, :cast(opening)) catch _ { return proof_only(false) }
  :cast(casting) = event else return proof_only(false)
  var fortunes = copy game.fortunes
  hits = fortunes.resolve(foretold.spell, caster)
  prove foretold.spell == casting.spell
  prove identical(fortunes, after.fortunes) and hits == casting.hits
  prove foretold.foretells(game.fortunes, fortunes, hits)
  proof_only(
    foretold.spell == casting.spell
      and foretold.foretells(game.fortunes, after.fortunes, casting.hits)
  )
}
