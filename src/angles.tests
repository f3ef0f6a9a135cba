test "an arc may cross the bow, and includes its ends" {
  arc = Arc { from: 300, to: 60 }
  expect arc.allows(each(300_000, 359_999, 0, 60_000))
  expect not arc.allows(each(299_999, 60_001, 180_000))
}

test "0 to 360 is all round, and equal ends are one direction" {
  expect all_round.allows(each(0, 180_000, 359_999))
  expect Arc { from: 90, to: 90 }.allows(90_000)
  expect not Arc { from: 90, to: 90 }.allows(each(89_999, 90_001, 270_000))
}

test "an arc of more than a half turn is cut in two" {
  expect common_sectors(Arc { from: 260, to: 100 }, Arc { from: 250, to: 110 })
    == [Sector { start: 260, end: 360 }, Sector { start: 360, end: 460 }]
}

test "a narrow arc across the bow stays in one piece" {
  expect common_sectors(Arc { from: 330, to: 30 }, all_round) == [Sector { start: 330, end: 390 }]
}

test "two arcs may meet in two places, or nowhere" {
  expect common_sectors(Arc { from: 260, to: 100 }, Arc { from: 80, to: 280 })
    == [Sector { start: 260, end: 280 }, Sector { start: 440, end: 460 }]
  expect common_sectors(Arc { from: 10, to: 20 }, Arc { from: 21, to: 9 }).is_empty()
}

test "no degree in a sector is closer than the closest" (start: Degrees, width: u8, to: Degrees) {
  sector = Sector { start, end: start + Int(width) % 181 }
  direction = F64(to) + each(0.0, 0.3, 0.7, -180.3)
  closest = (F64(sector.closest_to(direction)) - direction).to_radians().cos()
  for other in sector.start..=sector.end {
    expect (F64(other) - direction).to_radians().cos() <= closest + 1e-12
  }
}

expect Sector { start: 180, end: 360 }.closest_to(90.4) == 180
expect Sector { start: 180, end: 360 }.closest_to(89.6) == 360

expect heading_of(1.0, 0.0) == 0
expect heading_of(0.0, 2.0) == 90_000
expect heading_of(-1.0, -1.0) == 225_000
expect heading_of(1.0, -1e-12) == 0
expect nearest_degree(359_500) == 0
expect nearest_degree(89_499) == 89
