// The binding. Only the order of whole sheets is stored, and which pages face each other is worked
// out from that, so no page can move by itself.
import ./page { Effect, Page, PageId, Seat, Target }
import ./sheet { Face, Sheet, Side }

pub type Book {
  pub readonly sheets: List<Sheet>,  // from the cover to the center, each inside the one before
  pub readonly spent: List<(PageId, PageId)> = [],  // the pairs of pages that have been cast
}

pub fn Book.new(take sheets: List<Sheet>) -> Book { Book { sheets } }

pub fn Book.masked(self, viewer: Seat) -> Book {
  Book { sheets: @sheets.map(sheet => sheet.masked(viewer)), spent: @spent }
}

// ## Real paper

pub spec type AnyPage = left(Page<Target>) | right(Page<Effect>)

// What you'd read from cover to cover: half of the outer sheet, all that's inside it, and then its
// other half.
pub spec fn reading_order(sheets: [Sheet]) -> [AnyPage] {
  claim result.size == 4 * sheets.size

  outer = sheets.first() else return []
  [AnyPage.right(outer.outside.right), AnyPage.left(outer.inside.left)]
    + reading_order(sheets[1..])
    + [AnyPage.right(outer.inside.right), AnyPage.left(outer.outside.left)]
}

// A sheet's first two pages are as far from the front as its last two are from the back.
proof fn pages_of_sheet(sheets: [Sheet], depth: Int) {
  require 0 <= depth < sheets.size

  spec pages = reading_order(sheets)
  claim pages[2 * depth] == :right(sheets[depth].outside.right)
  claim pages[2 * depth + 1] == :left(sheets[depth].inside.left)
  claim pages[4 * sheets.size - 2 * depth - 2] == :right(sheets[depth].inside.right)
  claim pages[4 * sheets.size - 2 * depth - 1] == :left(sheets[depth].outside.left)

  if depth > 0 { pages_of_sheet(sheets[1..], depth - 1) }
}

// ## Openings

// Openings are numbered from 1, just inside the front cover.
pub data Opening { left: Page<Target>, right: Page<Effect> }

pub fn Book.last_opening(self) -> Int { 2 * @sheets.size - 1 }

pub fn Book.has_opening(self, number: Int) -> Bool { 1 <= number <= @last_opening() }

// Where a face is. The cover has depth 0.
data Place { depth: Int, side: Side }

// Turning the pages leads inward as far as the center, and then outward again.
fn Book.left_place(self, number: Int) -> Place {
  if number <= @sheets.size {
    Place { depth: number - 1, side: :inside }
  } else {
    Place { depth: 2 * @sheets.size - number, side: :outside }
  }
}

fn Book.right_place(self, number: Int) -> Place {
  if number < @sheets.size {
    Place { depth: number, side: :outside }
  } else {
    Place { depth: 2 * @sheets.size - number - 1, side: :inside }
  }
}

pub fn Book.opening(self, number: Int) -> Opening {
  require @has_opening(number)

  // **Facing pages.** An opening is two neighboring pages of the real nested sheets.
  claim reading_order(@sheets)[2 * number - 1] == :left(result.left)
  claim reading_order(@sheets)[2 * number] == :right(result.right)

  left = @left_place(number)
  right = @right_place(number)
  proof pages_of_sheet(@sheets, left.depth)
  proof pages_of_sheet(@sheets, right.depth)
  Opening {
    left: @sheets[left.depth].face(left.side).left,
    right: @sheets[right.depth].face(right.side).right,
  }
}

// ## Casting

// The scribe is whoever contributed the left page.
pub data Spell { target: Target, effect: Effect, scribe: Seat }

pub spec fn Opening.spell(self) -> Spell {
  Spell { target: @left.written(), effect: @right.written(), scribe: @left.scribe }
}

// The spell, if the viewer can read both of its pages.
pub fn Opening.spell_seen_by(self, viewer: Seat) -> Spell? {
  Spell {
    target: try @left.seen_by(viewer),
    effect: try @right.seen_by(viewer),
    scribe: @left.scribe,
  }
}

pub fn Book.is_spent(self, number: Int) -> Bool {
  opening = @opening(number)
  @spent.has((opening.left.id, opening.right.id))
}

// Whether `after` is `before`, with each page opened if it's flagged and untouched if it isn't.
spec fn opens_only(before: Face, after: Face, opens_left: Bool, opens_right: Bool) -> Bool {
  after.left == (if opens_left { before.left.opened() } else { before.left })
    and after.right == (if opens_right { before.right.opened() } else { before.right })
}

// Whether the sheets are as they were, except that the two pages of one opening have been opened.
// The positions in reading order are those of `pages_of_sheet`.
pub spec fn is_opened_at(before: [Sheet], after: [Sheet], number: Int) -> Bool {
  after.size == before.size and every depth in 0..before.size {
    front = 2 * depth
    back = 4 * before.size - 2 * depth - 2
    left = 2 * number - 1
    right = 2 * number
    after[depth].letter == before[depth].letter
      and after[depth].scribe == before[depth].scribe
      and opens_only(before[depth].outside, after[depth].outside, back + 1 == left, front == right)
      and opens_only(before[depth].inside, after[depth].inside, front + 1 == left, back == right)
  }
}

pub fn Book.open(edit self, number: Int) -> Spell {
  require @has_opening(number)

  // **Spells.** The spell is what the two facing pages say, and no other page is shown or changed.
  claim result == (old self).opening(number).spell()
  claim is_opened_at(old @sheets, @sheets, number)
  claim @is_spent(number)

  opening = @opening(number)
  left = @left_place(number)
  right = @right_place(number)
  @spent.push((opening.left.id, opening.right.id))
  Spell {
    target: @sheets[left.depth].open_left(left.side),
    effect: @sheets[right.depth].open_right(right.side),
    scribe: opening.left.scribe,
  }
}

// ## Moving sheets

pub fn Book.insert(edit self, depth: Int, sheet: Sheet) {
  require 0 <= depth <= @sheets.size

  claim @sheets == (old @sheets)[..depth] + [sheet] + (old @sheets)[depth..]

  @sheets.insert(depth, sheet)
}

pub fn Book.refold(edit self, depth: Int) {
  require 0 <= depth < @sheets.size

  claim @sheets
    == (old @sheets)[..depth] + [(old @sheets)[depth].inside_out()] + (old @sheets)[depth + 1..]

  @sheets[depth] = @sheets[depth].inside_out()
}

pub spec fn without(sheets: [Sheet], depth: Int) -> [Sheet] {
  require 0 <= depth < sheets.size

  sheets[..depth] + sheets[depth + 1..]
}

pub spec fn moved(sheets: [Sheet], from: Int, to: Int) -> [Sheet] {
  require 0 <= from < sheets.size, 0 <= to < sheets.size

  others = without(sheets, from)
  others[..to] + [sheets[from]] + others[to..]
}

pub fn Book.move(edit self, from: Int, to: Int) {
  require 0 <= from < @sheets.size, 0 <= to < @sheets.size

  // The sheet arrives whole, and the others keep their order.
  claim @sheets.size == old @sheets.size and @sheets[to] == (old @sheets)[from]
  claim without(@sheets, to) == without(old @sheets, from)
  claim moved(@sheets, to, from) == old @sheets

  sheet = @sheets.remove(from)
  @sheets.insert(to, sheet)
}
