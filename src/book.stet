// The binding. Only the order of whole sheets is stored, and which pages face each other is worked
// out from that, so no page can move by itself.
import ./page { Effect, Page, Target }
import ./sheet { Sheet }

// The sheets go from the cover to the center, each lying inside the one before it.
pub type Book { pub readonly sheets: List<Sheet> }

pub fn Book.new(take sheets: List<Sheet>) -> Book { Book { sheets } }

// ## Real paper

pub spec type AnyPage = left(Page<Target>) | right(Page<Effect>)

// What you'd read from cover to cover: half of the outer sheet, all that's inside it, and then its
// other half.
pub spec fn reading_order(sheets: [Sheet]) -> [AnyPage] {
  claim result.size == 4 * sheets.size

  outer = sheets.first() else return []
  [AnyPage.right(outer.outside.right), AnyPage.left(outer.inside.left)]
    + reading_order(sheets[1..])
    + [AnyPage.right(outer.inside.right), AnyPage.left(outer.outside.left)]
}

// A sheet's first two pages are as far from the front as its last two are from the back.
proof fn pages_of_sheet(sheets: [Sheet], depth: Int) {
  require 0 <= depth < sheets.size

  spec pages = reading_order(sheets)
  claim pages[2 * depth] == :right(sheets[depth].outside.right)
  claim pages[2 * depth + 1] == :left(sheets[depth].inside.left)
  claim pages[4 * sheets.size - 2 * depth - 2] == :right(sheets[depth].inside.right)
  claim pages[4 * sheets.size - 2 * depth - 1] == :left(sheets[depth].outside.left)

  if depth > 0 { pages_of_sheet(sheets[1..], depth - 1) }
}

// ## Openings

// Openings are numbered from 1, just inside the front cover.
pub data Opening { left: Page<Target>, right: Page<Effect> }

pub fn Book.last_opening(self) -> Int { 2 * @sheets.size - 1 }

pub fn Book.has_opening(self, number: Int) -> Bool { 1 <= number <= @last_opening() }

pub fn Book.opening(self, number: Int) -> Opening {
  require @has_opening(number)

  // **Facing pages.** An opening is two neighboring pages of the real nested sheets.
  claim reading_order(@sheets)[2 * number - 1] == :left(result.left)
  claim reading_order(@sheets)[2 * number] == :right(result.right)

  center = @sheets.size
  if number < center {
    proof pages_of_sheet(@sheets, number - 1)
    proof pages_of_sheet(@sheets, number)
    Opening { left: @sheets[number - 1].inside.left, right: @sheets[number].outside.right }
  } else if number == center {
    proof pages_of_sheet(@sheets, center - 1)
    Opening { left: @sheets[center - 1].inside.left, right: @sheets[center - 1].inside.right }
  } else {
    depth = 2 * center - number
    proof pages_of_sheet(@sheets, depth)
    proof pages_of_sheet(@sheets, depth - 1)
    Opening { left: @sheets[depth].outside.left, right: @sheets[depth - 1].inside.right }
  }
}

// ## Moving sheets. The cover has depth 0.

pub fn Book.insert(edit self, depth: Int, sheet: Sheet) {
  require 0 <= depth <= @sheets.size

  claim @sheets == (old @sheets)[..depth] + [sheet] + (old @sheets)[depth..]

  @sheets.insert(depth, sheet)
}

pub fn Book.refold(edit self, depth: Int) {
  require 0 <= depth < @sheets.size

  claim @sheets
    == (old @sheets)[..depth] + [(old @sheets)[depth].inside_out()] + (old @sheets)[depth + 1..]

  @sheets[depth] = @sheets[depth].inside_out()
}

pub spec fn without(sheets: [Sheet], depth: Int) -> [Sheet] {
  require 0 <= depth < sheets.size

  sheets[..depth] + sheets[depth + 1..]
}

pub fn Book.move(edit self, from: Int, to: Int) {
  require 0 <= from < @sheets.size, 0 <= to < @sheets.size

  // The sheet arrives whole, and the others keep their order.
  claim @sheets.size == old @sheets.size and @sheets[to] == (old @sheets)[from]
  claim without(@sheets, to) == without(old @sheets, from)

  sheet = @sheets.remove(from)
  @sheets.insert(to, sheet)
}
