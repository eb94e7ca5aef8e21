import ./page { reworded }

// The same sheet, but with other words on each page that `should_change` picks.
pub fn reworded_sheet(sheet: Sheet, shift: Int, should_change: fn(PageId) -> Bool) -> Sheet {
  faces = [sheet.outside, sheet.inside].map(face => Face {
    left: reworded(face.left, Target.all, if should_change(face.left.id) { shift } else { 0 }),
    right: reworded(face.right, Effect.all, if should_change(face.right.id) { shift } else { 0 }),
  })

  Sheet { ..sheet, outside: faces[0], inside: faces[1] }
}

// What the sheet's scribe reads on its outside, and on its inside.
pub fn words_on(sheet: Sheet) -> List<(Target, Effect)> {
  [sheet.outside, sheet.inside].map(
    face => (
      face.left.seen_by(sheet.scribe) else panic("a scribe can read their page"),
      face.right.seen_by(sheet.scribe) else panic("a scribe can read their page"),
    )
  )
}
