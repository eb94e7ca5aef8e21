// The pages that every game is played with. They're made up into new sheets for each game.
import random
import ./magic { PlayerCount }
import ./page { Effect, Target }
import ./sheet { Sheet }

const letters = "ABCDEFGHIJKL"  // Two, three or four players can share twelve sheets equally.

pub table copies_of_target(target: Target) -> Int {
  :caster or :scribe                      => 6
  :next or :rivals or :leader or :laggard => 3
}

// With more plunder than this, it outweighs all else, and the game goes to whoever moves last.
pub table copies_of_effect(effect: Effect) -> Int {
  :gift                                  => 9
  :filch or :fumble or :bounty or :curse => 3
  :ward                                  => 2
  :plunder                               => 1
}

expect Target.all.sum(copies_of_target) == 2 * letters.size
expect Effect.all.sum(copies_of_effect) == 2 * letters.size

// Deals the sheets around the table, starting at seat 0.
pub fn deal(players: PlayerCount, edit rng: random.Rng) -> List<Sheet> {
  claim result.size == 12
  claim every i, sheet in result {
    Int(sheet.letter) == 'A' + i and sheet.scribe == i % players and sheet.is_unopened()
  }

  var targets = Target.all.flat_map(target => List.filled(copies_of_target(target), target))
  var effects = Effect.all.flat_map(effect => List.filled(copies_of_effect(effect), effect))
  rng.shuffle(edit targets)
  rng.shuffle(edit effects)
  List.filled_by(
    letters.size,
    i => Sheet(
      Char(letters[i]),
      i % players,
      outside: (targets[2 * i], effects[2 * i]),
      inside: (targets[2 * i + 1], effects[2 * i + 1]),
    ),
  )
}
