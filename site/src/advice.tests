import ./station { Station, steps_a_second }

// That's why the tanks always allow one of the ways through.
test "the tanks hold more than any two rooms, and all that they leak in the wait" (number: u32) {
  air = Station(number).air
  needs = air.rooms.map(room => {
    leak = room.holes.sum(hole => kilogram * hole.bore / 1_000_000)
    room.cells.size * kilogram + leak * steps_a_second * seconds_to_wait
  })

  for hatch in air.hatches { expect needs[hatch.near] + needs[hatch.far] < air.capacity }
}
