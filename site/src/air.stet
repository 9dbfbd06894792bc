// All of a station's air: in its rooms, in its tanks, and lost to space. Other modules can only
// change it through these methods, so the rules here hold whatever they do.
import ./room { Bore, Gap, Hole, Room, full_pressure, kilogram, kilopascal }

// A hatch won't open against a greater difference in pressure than this.
pub const hatch_limit = 20 * kilopascal

// A pump moves at most this much in one step.
pub const pump_stroke = kilogram / 10

// A hatch joins two rooms. Each of its gaps runs from a cell of `near` to a cell of `far`.
pub data Hatch { near: Size, far: Size, gaps: List<Gap>, is_open: Bool }

pub type Setting = off | emptying | filling

// Each room has a pump, which joins one of its cells to the tanks. `flow` is what it last drew from
// the room, and is negative while it fills the room.
pub data Pump { cell: Size, setting: Setting = :off, flow: Int = 0 }

pub type Air {
  pub readonly rooms: List<Room>,
  pub readonly pumps: List<Pump>,
  pub readonly hatches: List<Hatch>,
  pub readonly tanks: Size,
  pub readonly capacity: Size,
  pub readonly space: Size = 0,
  pub readonly supply: Int,
}
  // Air in rooms, tanks and space always adds up to the starting supply.
  claim air_in(@rooms) + @tanks + @space == @supply
  // What has gone to space never comes back.
  claim every method { @supply == old @supply and @space >= old @space }
  claim @tanks <= @capacity
  claim @pumps.size == @rooms.size
  claim are_apart(@hatches) and every hatch in @hatches { hatch.fits(@rooms) }
  // No hatch ever opens against too great a difference in pressure.
  claim every method {
    @hatches.size == old @hatches.size and every k, hatch in old @hatches {
      if @hatches[k].is_open and not hatch.is_open { is_balanced(hatch, old @rooms) }
    }
  }
  // A sealed room without a hole loses nothing, and gains nothing.
  claim every method {
    @rooms.size == old @rooms.size and every k, room in old @rooms {
      if (old self).is_sealed(k) and not room.is_holed() { @rooms[k].air() == room.air() }
    }
  }
  // A sealed room with a hole loses only what its holes let out, and all of that goes to space.
  claim every method {
    every k, room in old @rooms {
      if (old self).is_sealed(k) {
        room.air() - @rooms[k].air() == @rooms[k].lost() - room.lost()
      }
    }
  }
  claim every method {
    @space - old @space == lost_from(@rooms) - lost_from(old @rooms)
      and every k, room in old @rooms { @rooms[k].lost() >= room.lost() }
  }
  // The tanks only gain while a pump is emptying a room, and only lose while one is filling a room.
  claim every method {
    (@tanks <= old @tanks or any pump in old @pumps { pump.setting == :emptying })
      and (@tanks >= old @tanks or any pump in old @pumps { pump.setting == :filling })
  }
  // A hole keeps its place and its size, and a patch never comes off.
  claim every method { @has_kept_the_holes_of(old self) }
  // A room that's sound stays sound, unless it's punctured.
  claim every method except [puncture] {
    @rooms.size == old @rooms.size
      and every k, room in old @rooms { room.is_holed() or not @rooms[k].is_holed() }
  }
  // No air is lost to space unless there's an open hole.
  claim every method {
    if not (old @rooms).any(room => room.is_holed()) { @space == old @space }
  }
  // Working a hatch, a pump or a patch moves no air, and nor does making a hole. That takes time.
  claim every pub method except [step] {
    @tanks == old @tanks
      and @space == old @space
      and every k, room in old @rooms { @rooms[k].cells == room.cells }
  }
  // A hatch always joins the same cells of the same two rooms.
  claim every method {
    every k, hatch in old @hatches { @hatches[k].joins_the_cells_of(hatch) }
  }
  // Nothing opens, shuts, starts, stops or mends itself.
  claim every method except [open, shut] {
    every k, hatch in old @hatches { @hatches[k].is_open == hatch.is_open }
  }
  claim every method except [set_pump] {
    @pumps.size == old @pumps.size
      and every k, pump in old @pumps { @pumps[k].setting == pump.setting }
  }
  claim every method except [patch, puncture] { @has_the_holes_of(old self) }

spec fn air_in(rooms: [Room]) -> Int { rooms.sum(room => room.air()) }

spec fn lost_from(rooms: [Room]) -> Int { rooms.sum(room => room.lost()) }

pub spec fn is_balanced(hatch: Hatch, rooms: [Room]) -> Bool {
  every gap in hatch.gaps {
    -20 * kilopascal
      <= rooms[hatch.near].cells[gap.from] - rooms[hatch.far].cells[gap.to]
      <= 20 * kilopascal
  }
}

// Whether the cells that it joins exist.
fn Hatch.fits(self, rooms: [Room]) -> Bool {
  @near < rooms.size and @far < rooms.size and @gaps.all(gap => {
    gap.from < rooms[@near].cells.size and gap.to < rooms[@far].cells.size
  })
}

// Whether each hatch joins two different rooms, and no cell is at more than one of all their gaps.
// So what passes one gap makes no difference to another in the same step.
fn are_apart(hatches: [Hatch]) -> Bool {
  every j, one in hatches {
    one.near != one.far and every k, other in hatches {
      every m, first in one.gaps {
        every n, second in other.gaps {
          (j == k and m == n)
            or not (other.is_at(second, one.near, first.from)
              or other.is_at(second, one.far, first.to))
        }
      }
    }
  }
}

fn Hatch.is_at(self, gap: Gap, room: Size, cell: Size) -> Bool {
  (room == @near and cell == gap.from) or (room == @far and cell == gap.to)
}

spec fn Hatch.joins_the_cells_of(self, other: Hatch) -> Bool {
  @near == other.near
    and @far == other.far
    and @gaps.size == other.gaps.size
    and every k, gap in other.gaps { @gaps[k].from == gap.from and @gaps[k].to == gap.to }
}

pub spec fn is_shut_in(room: Int, hatches: [Hatch]) -> Bool {
  every hatch in hatches {
    if hatch.near == room or hatch.far == room { not hatch.is_open }
  }
}

// A room is sealed if all of its hatches are shut and its pump is off.
spec fn Air.is_sealed(self, room: Int) -> Bool {
  is_shut_in(room, @hatches) and every k, pump in @pumps {
    if k == room { pump.setting == :off }
  }
}

// The main rules again, for a game, where one tick is several steps and then the caretaker's move.
// A hatch opens after the steps, so it's judged by the pressures that they leave.
pub spec fn Air.keeps_the_rules_since(self, before: Air) -> Bool {
  @supply == before.supply
    and @space >= before.space
    and @opened_safely_since(before)
    and @kept_sealed_rooms_since(before)
}

spec fn Air.opened_safely_since(self, before: Air) -> Bool {
  @hatches.size == before.hatches.size and every k, hatch in before.hatches {
    @hatches[k].joins_the_cells_of(hatch)
      and (hatch.is_open or not @hatches[k].is_open or is_balanced(@hatches[k], @rooms))
  }
}

spec fn Air.kept_sealed_rooms_since(self, before: Air) -> Bool {
  @rooms.size == before.rooms.size and every k, room in before.rooms {
    if before.is_sealed(k) {
      room.air() - @rooms[k].air()
        == if room.is_holed() { @rooms[k].lost() - room.lost() } else { 0 }
    }
  }
}

// Whether no hole has been made or patched.
pub spec fn Air.has_the_holes_of(self, other: Air) -> Bool {
  @rooms.size == other.rooms.size
    and every k, room in other.rooms { @rooms[k].has_the_holes_of(room) }
}

pub spec fn Air.has_kept_the_holes_of(self, before: Air) -> Bool {
  @rooms.size == before.rooms.size
    and every k, room in before.rooms { @rooms[k].has_kept_the_holes_of(room) }
}

pub spec fn Air.was_patched_since(self, before: Air) -> Bool {
  any k, room in before.rooms { k < @rooms.size and @rooms[k].was_patched_since(room) }
}

// Whether each pump is either off, or still set as it was.
pub spec fn Air.has_started_no_pump_since(self, before: Air) -> Bool {
  @pumps.size == before.pumps.size and every k, pump in before.pumps {
    @pumps[k].setting == :off or @pumps[k].setting == pump.setting
  }
}

// Whether all that has happened is that hatches were shut, or were opened safely.
pub spec fn Air.has_only_worked_hatches_since(self, before: Air) -> Bool {
  (@rooms, @pumps, @tanks, @space, @supply)
      == (before.rooms, before.pumps, before.tanks, before.space, before.supply)
    and @opened_safely_since(before)
}

// Whether all that has happened is that new holes were made, which have let nothing out yet.
pub spec fn Air.has_only_been_holed_since(self, before: Air) -> Bool {
  (@hatches, @pumps, @tanks, @space, @supply)
      == (before.hatches, before.pumps, before.tanks, before.space, before.supply)
    and @has_kept_the_holes_of(before)
    and not @was_patched_since(before)
    and every k, room in before.rooms {
      @rooms[k].cells == room.cells and @rooms[k].lost() == room.lost()
    }
}

// The tanks start with `reserve` in them, and can take `headroom` more.
pub fn Air.new(
  take rooms: List<Room>,
  take pumps: List<Pump>,
  take hatches: List<Hatch>,
  reserve: Size,
  headroom: Size,
) -> Air {
  require pumps.size == rooms.size
  require are_apart(hatches) and every hatch in hatches { hatch.fits(rooms) }
  claim result.supply == air_in(old rooms) + reserve and result.space == 0

  supply = rooms.sum(room => room.cells.sum()) + reserve
  Air { rooms, pumps, hatches, tanks: reserve, capacity: reserve + headroom, supply }
}

// ## What a person can do

// The greatest difference in pressure between the two faces of a hatch.
pub fn Air.strain(self, hatch: Size) -> Int {
  claim (result <= hatch_limit) == is_balanced(@hatches[hatch], @rooms)

  (near, far) = (@rooms[@hatches[hatch].near], @rooms[@hatches[hatch].far])
  var greatest = 0
  for gap in @hatches[hatch].gaps {
    greatest = max(greatest, (near.cells[gap.from] - far.cells[gap.to]).abs())
  }

  greatest
}

// Returns false if the hatch refuses.
pub fn Air.open(edit self, hatch: Size) -> Bool {
  claim result == @hatches[hatch].is_open
  claim result == (old @hatches[hatch].is_open or old is_balanced(@hatches[hatch], @rooms))
  claim if not result { identical(self, old self) }
  claim every k, other in old @hatches { k == hatch or @hatches[k] == other }

  if @strain(hatch) <= hatch_limit { @hatches[hatch].is_open = true }
  @hatches[hatch].is_open
}

// A hatch can always be shut.
pub fn Air.shut(edit self, hatch: Size) {
  claim not @hatches[hatch].is_open
  claim every k, other in old @hatches { k == hatch or @hatches[k] == other }

  @hatches[hatch].is_open = false
}

pub fn Air.set_pump(edit self, room: Size, setting: Setting) {
  claim @pumps.size == old @pumps.size and every k, pump in old @pumps {
    @pumps[k].setting == if k == room { setting } else { pump.setting }
  }

  @pumps[room].setting = setting
}

pub fn Air.patch(edit self, room: Size, hole: Size) {
  claim @rooms[room].holes[hole].is_patched
  claim @rooms[room].holes.size == old @rooms[room].holes.size
  claim every k, other in old @rooms[room].holes { k == hole or @rooms[room].holes[k] == other }
  claim every k, other in old @rooms { k == room or @rooms[k] == other }

  @rooms[room].holes[hole].is_patched = true
}

// ## What debris does

pub fn Air.puncture(edit self, room: Size, cell: Size, bore: Bore) {
  claim @rooms[room].holes == old @rooms[room].holes + [Hole { cell, bore }]
  claim every k, other in old @rooms { k == room or @rooms[k] == other }
  claim @has_only_been_holed_since(old self)

  @rooms[room].holes.push(Hole { cell, bore })
}

// ## What the air does

spec fn Pump.runs_as_set(self) -> Bool {
  match @setting {
    :off => @flow == 0
    :emptying => 0 <= @flow <= pump_stroke
    :filling => -pump_stroke <= @flow <= 0
  }
}

// What a room gains when `amount` goes from one room to another.
spec fn gained(room: Int, from: Int, to: Int, amount: Int) -> Int {
  (if room == to { amount } else { 0 }) - (if room == from { amount } else { 0 })
}

// What a room last gained through a hatch.
spec fn Hatch.flow_into(self, room: Int) -> Int {
  gained(room, @near, @far, @gaps.sum(gap => gap.flow))
}

// Whether each gap last passed what the pressures on its two faces call for, which `passed` claims
// is toward the lower one.
spec fn Hatch.flows_downhill(self, rooms: [Room]) -> Bool {
  @fits(rooms) and every gap in @gaps {
    gap.flow == room.passed(rooms[@near].cells[gap.from], rooms[@far].cells[gap.to])
  }
}

// Whether every cell of one room is at least 3 units above every cell of another. Less than that
// is too little for `passed` to share.
spec fn is_above(high: Room, low: Room, level: Int) -> Bool {
  high.is_at_least(level + 3) and low.is_at_most(level)
}

pub fn Air.step(edit self) {
  // The flows account for every change in each room, and in the tanks. Air has no other way to go.
  claim every k, room in old @rooms {
    @rooms[k].air()
      == room.air()
        + @hatches.sum(hatch => hatch.flow_into(k))
        - @pumps[k].flow
        - @rooms[k].holes.sum(hole => hole.flow)
  }

  claim @tanks == old @tanks + @pumps.sum(pump => pump.flow)

  // Nothing flows through a shut hatch or a patched hole.
  claim every hatch in @hatches {
    hatch.is_open or every gap in hatch.gaps { gap.flow == 0 }
  }

  claim every room in @rooms {
    every hole in room.holes { not hole.is_patched or hole.flow == 0 }
  }

  // If a hatch is open between a fuller room and an emptier one, air crosses toward the emptier.
  claim every hatch in @hatches {
    every level: Int {
      every gap in hatch.gaps {
        if hatch.is_open {
          (gap.flow > 0 or not is_above((old @rooms)[hatch.near], (old @rooms)[hatch.far], level))
            and (gap.flow < 0
              or not is_above((old @rooms)[hatch.far], (old @rooms)[hatch.near], level))
        }
      }
    }
  }

  // A pump that's off moves nothing, and one that's on never runs backward.
  claim every pump in @pumps { pump.runs_as_set() }

  @spread()
  @cross_hatches()
  @run_pumps()
  @leak()
}

fn Air.spread(edit self) {
  claim every k, room in old @rooms { @rooms[k].air() == room.air() }
  claim every k, room in old @rooms {
    every level: Int {
      (@rooms[k].is_at_most(level) or not room.is_at_most(level))
        and (@rooms[k].is_at_least(level) or not room.is_at_least(level))
    }
  }

  for edit room in @rooms { room.spread() }
}

fn Air.cross_hatches(edit self) {
  claim every k, room in old @rooms {
    @rooms[k].air() == room.air() + @hatches.sum(hatch => hatch.flow_into(k))
  }

  claim every hatch in @hatches {
    hatch.is_open or every gap in hatch.gaps { gap.flow == 0 }
  }

  claim every hatch in @hatches {
    if hatch.is_open { hatch.flows_downhill(old @rooms) }
  }

  for done, edit hatch in @hatches {
    invariant every k, room in old @rooms {
      @rooms[k].air() == room.air() + @hatches[..done].sum(crossed => crossed.flow_into(k))
    }

    invariant @hatches[done..] == (old @hatches)[done..]
    invariant is_untouched_away_from((old @hatches)[..done], @rooms, old @rooms)
    invariant every crossed in @hatches[..done] {
      if crossed.is_open { crossed.flows_downhill(old @rooms) }
    }

    // No earlier hatch has touched this one's cells.
    prove every gap in hatch.gaps {
      @rooms[hatch.near].cells[gap.from] == (old @rooms)[hatch.near].cells[gap.from]
        and @rooms[hatch.far].cells[gap.to] == (old @rooms)[hatch.far].cells[gap.to]
    }

    hatch.let_through(edit @rooms)
  }
}

// Whether only the cells at these hatches differ from what they were.
spec fn is_untouched_away_from(hatches: [Hatch], rooms: [Room], before: [Room]) -> Bool {
  rooms.size == before.size and every k, room in before {
    rooms[k].cells.size == room.cells.size and every cell, air in room.cells {
      rooms[k].cells[cell] == air or any hatch in hatches {
        any gap in hatch.gaps { hatch.is_at(gap, k, cell) }
      }
    }
  }
}

fn Hatch.let_through(edit self, edit rooms: List<Room>) {
  proved require @fits(rooms) and are_apart([self])
  claim air_in(rooms) == air_in(old rooms)
  claim rooms.size == old rooms.size
    and every k, room in old rooms { rooms[k].air() == room.air() + @flow_into(k) }
  claim @is_open or every gap in @gaps { gap.flow == 0 }
  claim if @is_open { @flows_downhill(old rooms) }
  claim @joins_the_cells_of(old self) and @is_open == old @is_open
  claim is_untouched_away_from([old self], rooms, old rooms)

  for done, edit gap in @gaps {
    invariant air_in(rooms) == air_in(old rooms)
    invariant rooms.size == old rooms.size and every k, room in old rooms {
      rooms[k].air()
        == room.air() + gained(k, @near, @far, @gaps[..done].sum(crossed => crossed.flow))
    }

    invariant @joins_the_cells_of(old self)
    invariant every k, room in old rooms {
      rooms[k].cells.size == room.cells.size and every cell, air in room.cells {
        rooms[k].cells[cell] == air
          or any n in 0..done { (old self).is_at((old @gaps)[n], k, cell) }
      }
    }

    invariant if @is_open {
      every crossed in @gaps[..done] {
        crossed.flow == room.passed(
          (old rooms)[@near].cells[crossed.from],
          (old rooms)[@far].cells[crossed.to],
        )
      }
    }

    (here, there) = (rooms[@near].cells[gap.from], rooms[@far].cells[gap.to])
    gap.flow = if @is_open { room.passed(here, there) } else { 0 }
    rooms[@near].cells[gap.from] -= gap.flow
    rooms[@far].cells[gap.to] += gap.flow
  }
}

fn Air.run_pumps(edit self) {
  claim every k, room in old @rooms { @rooms[k].air() == room.air() - @pumps[k].flow }
  claim @tanks == old @tanks + @pumps.sum(pump => pump.flow)
  claim every pump in @pumps { pump.runs_as_set() }

  for k, edit pump in @pumps {
    pump.flow = stroke(pump.setting, @rooms[k].cells[pump.cell], @tanks, @capacity)
    @rooms[k].cells[pump.cell] -= pump.flow
    @tanks += pump.flow
  }
}

// How much a pump draws from a cell that holds `air`. It fills a room no further than 100 kPa.
fn stroke(setting: Setting, air: Size, tanks: Size, capacity: Size) -> Int {
  match setting {
    :off => 0
    :emptying => min(pump_stroke, min(air, capacity - tanks))
    :filling => -min(pump_stroke, min(max(full_pressure - air, 0), tanks))
  }
}

fn Air.leak(edit self) {
  claim every k, room in old @rooms {
    @rooms[k].air() == room.air() - @rooms[k].holes.sum(hole => hole.flow)
  }

  claim every room in @rooms {
    every hole in room.holes { not hole.is_patched or hole.flow == 0 }
  }

  for edit room in @rooms { @space += room.leak() }
}

// ## The books

// All the air in the rooms and the tanks.
pub spec fn Air.aboard(self) -> Int { air_in(@rooms) + @tanks }

// Where the air is, in whole kilograms.
pub data Tally { rooms: Int, tanks: Int, space: Int }

pub fn Tally.aboard(self) -> Int { @rooms + @tanks }

pub fn Tally.supply(self) -> Int { @rooms + @tanks + @space }

// The figures are rounded so that they still add up, and so that no loss is hidden.
pub fn Air.tally(self) -> Tally {
  claim if @supply % kilogram == 0 {
    (result.rooms + result.tanks + result.space) * kilogram == @supply
  }

  claim result.aboard() == @aboard() / kilogram
  claim 0 <= @tanks - result.tanks * kilogram < kilogram
  claim 0 <= result.space * kilogram - @space < kilogram

  aboard = @rooms.sum(room => room.cells.sum()) + @tanks
  tanks = @tanks / kilogram
  Tally { rooms: aboard / kilogram - tanks, tanks, space: @space.ceil_div(kilogram) }
}
