// Plays games beside a model that has no sheets, only a row of pages, and handles them as someone
// with real paper would. It calls none of the book's code.
import random
import ./game { Game }
import ./magic { PlayerCount }
import ./page { Effect, PageId, Target }
import ./testing/positions { random_move }
import ./treasury { Treasure }

type Paper {
  pages: List<PageId> = [],
  opened: Set<PageId> = Set(),
  spent: Set<(PageId, PageId)> = Set(),
}

fn Paper.positions(self, letter: Char) -> List<Int> {
  List.filled_by(@pages.size, i => i).filter(i => @pages[i].sheet == letter)
}

// Each sheet that's further out has two pages before the new one, and two after it.
fn Paper.slide_in(edit self, four: [PageId], depth: Int) {
  back = @pages.size - 2 * depth
  @pages = @pages[..2 * depth] + four[..2] + @pages[2 * depth..back] + four[2..] + @pages[back..]
}

fn Paper.insert(edit self, letter: Char, depth: Int) {
  @slide_in(List.filled_by(4, i => PageId { sheet: letter, number: i + 1 }), depth)
}

fn Paper.refold(edit self, letter: Char) {
  at = @positions(letter)
  @pages.swap(at[0], at[2])
  @pages.swap(at[1], at[3])
}

fn Paper.move(edit self, letter: Char, depth: Int) {
  four = @pages.filter(id => id.sheet == letter)
  @pages.retain(id => id.sheet != letter)
  @slide_in(four, depth)
}

fn Paper.facing(self, opening: Int) -> (PageId, PageId) {
  (@pages[2 * opening - 1], @pages[2 * opening])
}

test "a whole game matches real paper" (players: PlayerCount, seed: u32) {
  var game = Game(players, seed), rng = random.new(seed), paper = Paper {}
  var scribes = Map<Char, Int>(), targets = Map<PageId, Target?>(), effects = Map<PageId, Effect?>()
  for sheet in game.book.sheets + game.loose {
    scribes[sheet.letter] = sheet.scribe
    for face in [sheet.outside, sheet.inside] {
      targets[face.left.id] = face.left.seen_by(sheet.scribe)
      effects[face.right.id] = face.right.seen_by(sheet.scribe)
    }
  }

  for depth, sheet in game.book.sheets { paper.insert(sheet.letter, depth) }

  var turn = 0
  while not game.is_over() {
    seat = turn % players
    move = random_move(game, edit rng)
    is_allowed = match move {
      :insert(letter, depth) => scribes.get(letter) == seat
        and paper.positions(letter).is_empty()
        and 0 <= depth <= paper.pages.size / 4
      :refold(letter) => not paper.positions(letter).is_empty()
      :cast(opening) =>
        0 < opening < paper.pages.size / 2 and not paper.spent.has(paper.facing(opening))
      :pass => true
    }

    event = game.play(seat, move) catch _ {
      expect not is_allowed
      continue
    }

    expect is_allowed
    turn += 1
    if move is :insert(letter, depth) { paper.insert(letter, depth) }
    if move is :refold(letter) { paper.refold(letter) }
    if move is :cast(opening) and event is :cast(casting) {
      (left, right) = paper.facing(opening)
      expect targets[left] == casting.spell.target and effects[right] == casting.spell.effect
      expect scribes[left.sheet] == casting.spell.scribe
      paper.opened.extend([left, right])
      paper.spent.add((left, right))
      if casting.fright is some(fright) {
        expect fright.letter == paper.pages[2 * fright.from].sheet
        paper.move(fright.letter, fright.to)
      }
    }

    expect game.book.last_opening() == paper.pages.size / 2 - 1
    for number in 1..paper.pages.size / 2 {
      opening = game.book.opening(number)
      (left, right) = paper.facing(number)
      expect opening.left.id == left and opening.right.id == right
      may_see_left = scribes[left.sheet] == seat or paper.opened.has(left)
      may_see_right = scribes[right.sheet] == seat or paper.opened.has(right)
      expect opening.left.seen_by(seat) == if may_see_left { targets[left] } else { none }
      expect opening.right.seen_by(seat) == if may_see_right { effects[right] } else { none }
    }

    treasury = game.fortunes.treasury
    held = List.filled_by(players, each => treasury.held_by(each)).flat_map(hand => hand)
    expect (held + treasury.hoard).sorted_by(treasure => Int(treasure)) == Treasure.all
  }

  expect turn <= 36
}
