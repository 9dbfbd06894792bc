import ./room { Hole }

// Three rooms of two cells in a row, with shut hatches between them, and a hole in the last.
fn three_rooms(first: Size, second: Size, third: Size, headroom: Size = 10 * kilogram) -> Air {
  var rooms =
    [first, second, third].map(air => Room { cells: [air, air], gaps: [Gap { from: 0, to: 1 }] })
  rooms[2].holes.push(Hole { cell: 1, bore: 20_000 })
  hatches = List.filled_by(2, k => Hatch {
    near: k,
    far: k + 1,
    gaps: [Gap { from: 1, to: 0 }],
    is_open: false,
  })

  Air.new(rooms, List.filled(3, Pump { cell: 0 }), hatches, kilogram, headroom)
}

fn run(edit air: Air, steps: Int) {
  for _ in 0..steps { air.step() }
}

fn kilopascals(air: Air) -> List<Int> {
  air.rooms.map(room => (room.pressure() + kilopascal / 2) / kilopascal)
}

test "a hatch opens at 20 kPa and refuses just above it, from either side" {
  for (difference, opens) in [(20 * kilopascal, true), (20 * kilopascal + 1, false)] {
    var air = three_rooms(full_pressure, full_pressure - difference, full_pressure)
    expect air.open(0) == opens and air.open(1) == opens
  }
}

test "an open hatch evens out two rooms, and a shut one keeps the leak from them" {
  var air = three_rooms(full_pressure, 80 * kilopascal, full_pressure)
  expect air.open(0)
  run(edit air, 3000)
  expect kilopascals(air) == [90, 90, 0]
}

test "pumping a room into the tanks lets its hatch open on a vacuum" {
  var air = three_rooms(full_pressure, full_pressure, 0)
  expect not air.open(1)

  air.set_pump(1, :emptying)
  run(edit air, 100)
  expect air.open(1)
  expect air.tanks > 3 * kilogram - 10 and air.space == 0
}

test "a pump stops when the tanks are full" {
  var air = three_rooms(full_pressure, full_pressure, 0, headroom: kilogram / 2)
  air.set_pump(0, :emptying)
  run(edit air, 100)
  expect kilopascals(air) == [75, 100, 0]
}

test "a pump fills a room to 100 kPa, or until the tanks are empty" {
  var air = three_rooms(70 * kilopascal, 0, 0)
  air.set_pump(0, :filling)
  run(edit air, 100)
  air.set_pump(1, :filling)
  run(edit air, 100)
  expect kilopascals(air) == [100, 20, 0] and air.tanks == 0
}

test "a patch stops the loss, and the tally rounds against the caretaker" {
  var air = three_rooms(full_pressure, full_pressure, full_pressure)
  air.step()
  air.patch(2, 0)
  run(edit air, 100)
  expect air.space == kilogram / 50
  expect air.tally() == Tally { rooms: 5, tanks: 1, space: 1 }
}

type RoomNumber = Int where 0 <= it < 3
type HatchNumber = Int where 0 <= it < 2
type Move = open(HatchNumber) | shut(HatchNumber) | pump(RoomNumber, Setting) | patch | wait(u8)

test "whatever is done, the air adds up and no room goes over 100 kPa" (moves: List<Move>) {
  var air = three_rooms(full_pressure, 90 * kilopascal, 50 * kilopascal)
  for move in moves {
    match move {
      :open(hatch) => _ = air.open(hatch)
      :shut(hatch) => air.shut(hatch)
      :pump(number, setting) => air.set_pump(number, setting)
      :patch => air.patch(2, 0)
      :wait(steps) => run(edit air, steps)
    }

    cells = air.rooms.flat_map(room => room.cells)
    expect cells.sum() + air.tanks + air.space == 580 * kilopascal
    expect cells.all(amount => amount <= full_pressure)
  }
}

// The air in the rooms from `first` on, with all that has leaked from them.
fn accounted_for(air: Air, first: Size) -> Int {
  air.rooms[first..].sum(room => room.cells.sum() + room.holes.sum(hole => hole.lost))
}

test "a shut hatch parts the station's air in two, whatever goes on at either side" {
  shut = each(0, 1)
  var air = three_rooms(full_pressure, 90 * kilopascal, 80 * kilopascal)
  expect air.open(1 - shut)
  air.set_pump(0, each(Setting.off, :emptying, :filling))
  beyond = accounted_for(air, shut + 1)
  run(edit air, 500)
  expect accounted_for(air, shut + 1) == beyond and air.space > kilogram
}

test "air crosses an open hatch toward the lower pressure, from either side" {
  (full, low) = (full_pressure, 85 * kilopascal)
  for (first, second, flow) in [(full, low, 5 * kilopascal), (low, full, -5 * kilopascal)] {
    var air = three_rooms(first, second, 0)
    expect air.open(0)
    air.step()
    expect air.hatches[0].gaps[0].flow == flow
    expect air.rooms[0].cells == [first, first - flow]
    expect air.rooms[1].cells == [second + flow, second]
  }
}
