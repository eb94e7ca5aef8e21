// What the server says about itself.
import ./deck { copies_of_effect, copies_of_target }
import ./game { max_turns }
import ./page { Effect, Target }
import ./screen { columns, effect_word }
import ./silence
import ./treasury { pair_bonus }

pub const welcome =
  "The Nervous Spellbook rustles. Type join ROOM NAME to play, or rules, or help.\n"

pub const help = """
  join ROOM NAME      sit down in a room, which is made if it's new
  bot NAME easy|hard  seat a computer player, or have one take over for a player who has left
  dismiss NAME        send a computer player away, between games
  start               begin a game with the 2 to 4 players in your room
  look                show the game as you know it
  insert SHEET DEPTH  slip a sheet from your hand into the book (depth 1 is the cover)
  refold SHEET        turn any sheet in the book inside out
  cast OPENING        open the book there, and cast what its two pages say
  try MOVE            see the book as an insert or a refold would leave it, for free
  try cast OPENING    see what a cast would do, for free, if you know both its pages
  skip                skip the turn of a player who has kept you for three minutes
  rejoin ROOM KEY     get your seat back after your connection drops
  leave               give up your seat
  rules, help, quit
  If you send nothing for {minutes(silence.limit)} minutes, you're disconnected. A blank line is enough to stay.

  """

pub const silence_warning = "You've been silent for {minutes(silence.before_warning)} minutes. "
  + "Press Enter within {minutes(silence.after_warning)} more to stay connected.\n"

fn minutes(time: Duration) -> Int { time.seconds() / 60 }

table target_meaning(target: Target) -> Str {
  :caster  => "whoever opened the book"
  :scribe  => "whoever contributed this left page"
  :next    => "the player after the caster"
  :rivals  => "everyone but the caster"
  :leader  => "everyone with the highest score"
  :laggard => "everyone with the lowest score"
}

table effect_meaning(effect: Effect) -> Str {
  :gift    => "the target takes the top treasure of the hoard"
  :ward    => "the target is spared their next loss"
  :fumble  => "the target's cheapest treasure goes on top of the hoard"
  :filch   => "the caster takes the target's cheapest treasure"
  :bounty  => "the target takes the top two treasures of the hoard"
  :curse   => "the target's dearest treasure goes on top of the hoard"
  :plunder => "the caster takes the target's dearest treasure"
}

pub fn rules() -> Text {
  var targets = List<List<Text>>(), effects = List<List<Text>>()
  for target in Target.all {
    targets.push([target.name, "x{copies_of_target(target)}", target_meaning(target)])
  }

  for effect in Effect.all {
    effects.push([effect_word(effect), "x{copies_of_effect(effect)}", effect_meaning(effect)])
  }

  """
    The book is a nest of folded sheets. Each has a target and an effect on its
    outside, and another pair on its inside. Wherever the book opens, the left page
    and the right page make a spell, and except at the center they're on different
    sheets. You know your own pages (* marks those that are still secret), and any
    that have been opened. The rest show as ?.

    On your turn, insert a sheet, refold one, or cast. Two pages can only be cast
    together once. After a STRONG spell the book panics, and a random sheet bolts to
    another depth.

    Targets, and how many pages name each:
    {columns(targets)}
    Effects, with the strong ones in capitals:
    {columns(effects)}
    The game ends after {max_turns} turns, or when the hoard is empty, and the highest score
    wins. You score each treasure's worth, and {pair_bonus} more for each pair that shares a
    charm (Moon, Ember, Tide or Thorn).

    """
}
