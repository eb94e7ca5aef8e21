test "the results of the latest 1,000 games are kept, and no more" {
  var results = Results()
  now = Clock.monotonic()
  for i in 0..=1000 {
    expect results.latest_for("den", "key0", now)?.ending == (if i > 0 { "ending 0" } else { none })
    results.keep(Result { room: "den", keys: ["key{i}"], ending: "ending {i}", ended_at: now })
  }

  expect results.latest_for("den", "key0", now) is none
  for i in 1..=1000 {
    expect results.latest_for("den", "key{i}", now)?.ending == "ending {i}"
  }
}
