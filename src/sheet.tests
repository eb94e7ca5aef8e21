import ./page { reworded }

// The same sheet, but with other words on each page that `should_change` picks.
pub fn reworded_sheet(sheet: Sheet, shift: Int, should_change: fn(PageId) -> Bool) -> Sheet {
  faces = [sheet.outside, sheet.inside].map(face => Face {
    left: reworded(face.left, Target.all, if should_change(face.left.id) { shift } else { 0 }),
    right: reworded(face.right, Effect.all, if should_change(face.right.id) { shift } else { 0 }),
  })

  Sheet { ..sheet, outside: faces[0], inside: faces[1] }
}
