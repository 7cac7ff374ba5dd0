import ./depths { Depth }

fn horizon(name: Str, top: Depth, bottom: Depth) -> Horizon {
  Horizon { name, depths: Interval { top, bottom }, measurements: Map() }
}

test "horizons that touch or leave gaps make a pit" {
  horizons = [horizon("B", 10, 30), horizon("A", 0, 10), horizon("C", 45, 60)]
  expect Pit(horizons).horizons == horizons
  expect Pit([]).horizons.is_empty()
}

test "a refusal names the horizons that overlap, and no others" {
  horizons = [
    horizon("C", 25, 60),
    horizon("A", 0, 10),
    horizon("Bt", 10, 30),
    horizon("R", 59.5, 80),
  ]

  _ = Pit(horizons) catch refusal {
    expect "{refusal}" == "Bt (10-30) overlaps C (25-60); C (25-60) overlaps R (59.5-80)"
    return
  }

  panic("the pit should have been refused")
}

test "a horizon that's given twice overlaps itself" {
  twice = horizon("A", 0, 10)
  expect Pit([twice, twice]) fails Overlapping { pairs: [Overlap { upper: twice, lower: twice }] }
}
