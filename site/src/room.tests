// A room that's a single row of cells.
fn row_of(cells: [Size], holes: [Hole] = []) -> Room {
  Room { cells, gaps: List.filled_by(cells.size - 1, k => Gap { from: k, to: k + 1 }), holes }
}

expect passed(900, 300) == 200
expect passed(300, 900) == -200

test "air spreads from a full cell until the room is even" {
  var room = row_of([4 * kilogram, 0, 0, 0])
  room.spread()
  expect room.gaps.all(gap => gap.flow > 0)

  for _ in 0..200 { room.spread() }
  expect room.cells.all(air => (air - kilogram).abs() < 10)
}

test "a hole draws the air toward itself, and empties the room" {
  var room = row_of([kilogram; 5], holes: [Hole { cell: 2, bore: 100_000 }])
  expect room.leak() == kilogram / 10

  for _ in 0..20 {
    room.spread()
    _ = room.leak()
  }

  expect room.gaps.map(gap => gap.flow > 0) == [true, true, false, false]

  for _ in 0..2000 {
    room.spread()
    _ = room.leak()
  }

  expect room.cells.sum() < 20 and room.holes[0].lost == 5 * kilogram - room.cells.sum()
}
