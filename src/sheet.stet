// A folded sheet. Each of its two faces has a left page and a right page.
import ./page { Effect, Page, PageId, Seat, Target }

pub data Face { left: Page<Target>, right: Page<Effect> }

pub type Side = outside | inside

pub type Sheet {
  pub readonly letter: Char,
  pub readonly scribe: Seat,
  pub readonly outside: Face,
  pub readonly inside: Face,
}
  // **Pages.** All four belong to this sheet and its scribe, and none is there twice.
  claim is_face_of(@outside, @letter, @scribe) and is_face_of(@inside, @letter, @scribe)
  claim (
    @outside.right.id.number,
    @inside.left.id.number,
    @inside.right.id.number,
    @outside.left.id.number,
  ) is (1, 2, 3, 4) | (3, 4, 1, 2)

spec fn is_face_of(face: Face, letter: Char, scribe: Seat) -> Bool {
  face.left.id.sheet == letter
    and face.right.id.sheet == letter
    and face.left.scribe == scribe
    and face.right.scribe == scribe
}

pub spec fn Sheet.is_unopened(self) -> Bool {
  not (@outside.left.is_opened
    or @outside.right.is_opened
    or @inside.left.is_opened
    or @inside.right.is_opened)
}

pub fn Sheet.new(
  letter: Char,
  scribe: Seat,
  outside: (Target, Effect),
  inside: (Target, Effect),
) -> Sheet {
  Sheet {
    letter,
    scribe,
    outside: Face {
      left: page.new(PageId { sheet: letter, number: 4 }, scribe, outside.0),
      right: page.new(PageId { sheet: letter, number: 1 }, scribe, outside.1),
    },
    inside: Face {
      left: page.new(PageId { sheet: letter, number: 2 }, scribe, inside.0),
      right: page.new(PageId { sheet: letter, number: 3 }, scribe, inside.1),
    },
  }
}

// The same sheet, folded the other way. Its pages 1, 2, 3, 4 then read 3, 4, 1, 2.
pub fn Sheet.inside_out(self) -> Sheet {
  claim result.outside == @inside and result.inside == @outside
  claim result.letter == @letter and result.scribe == @scribe

  Sheet { ..self, outside: @inside, inside: @outside }
}

pub fn Sheet.masked(self, viewer: Seat) -> Sheet {
  Sheet { ..self, outside: @outside.masked(viewer), inside: @inside.masked(viewer) }
}

fn Face.masked(self, viewer: Seat) -> Face {
  Face { left: @left.masked(viewer, :caster), right: @right.masked(viewer, :gift) }
}

pub fn Sheet.face(self, side: Side) -> Face {
  if side is :outside { @outside } else { @inside }
}

pub fn Sheet.open_left(edit self, side: Side) -> Target {
  if side is :outside { @outside.left.open() } else { @inside.left.open() }
}

pub fn Sheet.open_right(edit self, side: Side) -> Effect {
  if side is :outside { @outside.right.open() } else { @inside.right.open() }
}
