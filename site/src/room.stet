// The air in one room. It's counted in whole units, so that none is ever lost to rounding.
// Every cell is the same size, so the air in a cell is also its pressure.

pub const kilogram = 10_000_000

// The station was built for 100 kPa, at which a cell holds a kilogram of air.
pub const kilopascal = kilogram / 100
pub const full_pressure = 100 * kilopascal

// Two cells that touch. `flow` is what last passed between them, and is negative if it went from
// `to` to `from`.
pub data Gap { from: Size, to: Size, flow: Int = 0 }

// A hole lets out this many millionths of its cell's air at each step.
pub type Bore = Int where 1 <= it <= 1_000_000

// `flow` is what it let out at the last step, and `lost` is all that it has ever let out.
pub data Hole { cell: Size, bore: Bore, is_patched: Bool = false, flow: Size = 0, lost: Size = 0 }

pub data Room { cells: List<Size>, gaps: List<Gap>, holes: List<Hole> = [] }

pub spec fn Room.air(self) -> Int { @cells.sum() }

// Bounds on the pressure in all of its cells.
pub spec fn Room.is_at_most(self, level: Int) -> Bool {
  every air in @cells { air <= level }
}

pub spec fn Room.is_at_least(self, level: Int) -> Bool {
  every air in @cells { air >= level }
}

// All that its holes have ever let out.
pub spec fn Room.lost(self) -> Int { @holes.sum(hole => hole.lost) }

// Whether it has the same holes as another, with the same ones patched.
pub spec fn Room.has_the_holes_of(self, other: Room) -> Bool {
  @holes.size == other.holes.size and every k, hole in other.holes {
    @holes[k].cell == hole.cell
      and @holes[k].bore == hole.bore
      and @holes[k].is_patched == hole.is_patched
  }
}

// Whether it still has each hole that it had, in the same place and of the same size, and none of
// their patches has come off.
pub spec fn Room.has_kept_the_holes_of(self, before: Room) -> Bool {
  @holes.size >= before.holes.size and every k, hole in before.holes {
    @holes[k].cell == hole.cell
      and @holes[k].bore == hole.bore
      and (@holes[k].is_patched or not hole.is_patched)
  }
}

// Whether one of the holes that it had open has been patched.
pub spec fn Room.was_patched_since(self, before: Room) -> Bool {
  any k, hole in before.holes {
    k < @holes.size and @holes[k].is_patched and not hole.is_patched
  }
}

// The average over its cells, as a gauge on the wall would show it.
pub fn Room.pressure(self) -> Int { @cells.sum() / @cells.size }

pub fn Room.is_holed(self) -> Bool {
  claim result != every hole in @holes { hole.is_patched }

  @holes.any(hole => not hole.is_patched)
}

// How much air a cell passes to its neighbor in one step. It's negative if the cell takes air in.
pub fn passed(here: Size, there: Size) -> Int {
  // Air goes toward the lower pressure, and never so much that it turns the difference around.
  claim if here >= there {
    0 <= 2 * result <= here - there
  } else {
    here - there <= 2 * result <= 0
  }

  claim (result == 0) == (-3 < here - there < 3)

  (here - there) / 3
}

// Lets each cell pass air to its neighbors.
pub fn Room.spread(edit self) {
  claim @air() == old @air()
  claim @holes == old @holes

  // Air never piles up or drains away: each cell ends between the lowest and the highest pressures
  // that there were.
  claim every level: Int {
    if (old self).is_at_most(level) { @is_at_most(level) }
  }

  claim every level: Int {
    if (old self).is_at_least(level) { @is_at_least(level) }
  }

  for edit gap in @gaps {
    gap.flow = passed(@cells[gap.from], @cells[gap.to])
    @cells[gap.from] -= gap.flow
    @cells[gap.to] += gap.flow
  }
}

// Lets air out of each hole that isn't patched, and returns how much went.
pub fn Room.leak(edit self) -> Size {
  claim @air() + result == old @air()
  claim @lost() == old @lost() + result and result == @holes.sum(hole => hole.flow)
  claim every hole in @holes {
    if hole.is_patched { hole.flow == 0 }
  }

  claim @is_holed() == old @is_holed()
  claim @has_the_holes_of(old self)
  claim if not old @is_holed() { result == 0 }

  var gone: Size = 0
  for edit hole in @holes {
    // Rounding up lets the very last of the air out too.
    hole.flow = if hole.is_patched {
      0
    } else {
      (@cells[hole.cell] * hole.bore).ceil_div(1_000_000)
    }

    hole.lost += hole.flow
    @cells[hole.cell] -= hole.flow
    gone += hole.flow
  }

  gone
}
