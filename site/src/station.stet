// A whole station: its deck, its air, and the leaks that it hides.
import random { Rng }
import shading { Vec2 }
import ./air { Air, Pump }
import ./deck { Deck, Wall }
import ./plan { Plan }
import ./room { Bore, Hole, Room, full_pressure, kilogram, kilopascal }

// The air takes this many steps in a second.
pub const steps_a_second = 240

// A station has the first three, four or five of these holes. The largest hides the draft of the
// others until it's shut off or patched.
const pinhole_bores: [Bore; _] = [5500, 3400, 2400, 1700, 1200]

// It also has one larger hole, in a room that shut its own hatches when most of its air had gone.
const breach_bore: Bore = 8000
const breach_pressure = 40 * kilopascal

// Above this pressure, a room's own air tears the hole that debris makes as wide as a breach.
const tearing_pressure = 20 * kilopascal

// The tanks have room for the air of two rooms or so, which is too little to empty the station.
const reserve = 120 * kilogram
const headroom = 280 * kilogram

// The caretaker starts in the hub, which never has a hole.
pub const hub = 0

// An ordinary station starts with one breach and some pinholes. A storm's holes are made by debris.
pub type Origin = breach | pinhole | debris(wave: Size)

// Where one of the air's holes is in the hull.
pub data Leak { room: Size, hole: Size, wall: Wall, origin: Origin }

pub type Station {
  pub readonly number: Size,
  pub readonly deck: Deck,
  pub readonly leaks: List<Leak>,
  pub air: Air,
}

// The same number always gives the same station.
pub fn Station.new(number: Size) -> Station {
  claim not result.is_airtight() and result.has_hatches_as_planned()

  var rng = random.new(number)
  deck = Deck(Plan.generate(edit rng))
  breached = least_connected(deck.plan)
  var rooms = List.filled_by(
    plan.module_count,
    k => filled_room(deck, k, if k == breached { breach_pressure } else { full_pressure }),
  )

  // The breached room keeps a whole number of kilograms, as every other room does.
  rooms[breached].cells[0] += (-rooms[breached].cells.sum()).floor_mod(kilogram)
  leaks = lay_out_leaks(deck, edit rooms, breached, edit rng)
  Station { number, deck, leaks, air: fitted_out(deck, rooms, breached) }
}

// The same rooms before anything has happened to them: full, sound, and with every hatch open.
pub fn Station.intact(number: Size) -> Station {
  claim result.is_airtight() and result.has_hatches_as_planned()

  var rng = random.new(number)
  deck = Deck(Plan.generate(edit rng))
  rooms = List.filled_by(plan.module_count, k => filled_room(deck, k, full_pressure))
  Station { number, deck, leaks: [], air: fitted_out(deck, rooms, none) }
}

fn filled_room(deck: Deck, room: Size, pressure: Size) -> Room {
  Room { cells: List.filled(deck.floors[room].size, pressure), gaps: deck.gaps(room) }
}

// Gives the rooms their pumps, tanks and hatches. Only a breached room's hatches are shut.
fn fitted_out(deck: Deck, take rooms: List<Room>, breached: Size?) -> Air {
  pumps = List.filled_by(plan.module_count, k => Pump { cell: deck.cell(deck.pump_tile(k)) })
  hatches = deck.plan.links.map(
    link => deck.hatch(link, is_open: breached != some(link.near) and breached != some(link.far))
  )
  Air.new(rooms, pumps, hatches, reserve, headroom)
}

pub fn all_but_the_hub() -> List<Size> { List.filled_by(plan.module_count - 1, k => Size(k + 1)) }

// A room at the edge of the station.
fn least_connected(layout: Plan) -> Size {
  all_but_the_hub().min_by(k => plan.exits(layout.links, k).size) else panic("a station has rooms")
}

// Makes the breach in its room, and gives each pinhole a room of its own.
fn lay_out_leaks(deck: Deck, edit rooms: List<Room>, breached: Size, edit rng: Rng) -> List<Leak> {
  claim breached < rooms.size and rooms[breached].is_holed()

  others = all_but_the_hub().filter(room => room != breached)
  pinhole_count = 3 + rng.below(3)
  holed = [breached] + rng.sample(others, pinhole_count)
  var leaks = List<Leak>()
  for k, room in holed {
    invariant k == 0 or (breached < rooms.size and rooms[breached].is_holed())

    walls = deck.walls(room).filter(wall => can_be_holed(deck, room, wall))
    wall = rng.choice(walls) else panic("every room has some bare hull")
    origin: Origin = if room == breached { :breach } else { :pinhole }
    bore = if origin == :breach { breach_bore } else { pinhole_bores[k - 1] }
    rooms[room].holes.push(Hole { cell: deck.cell(wall.tile), bore })
    leaks.push(Leak { room, hole: 0, wall, origin })
  }

  leaks
}

// A hole is away from the tubes, at a place where a tile's edge lies close to the hull as it's
// drawn.
pub fn can_be_holed(deck: Deck, room: Size, wall: Wall) -> Bool {
  module = deck.plan.modules[room]
  module.body.distance(wall.center()).abs() < 0.2 and module.tube_distance(wall.center()) > 1.0
}

pub fn Station.hole(self, leak: Leak) -> Hole { @air.rooms[leak.room].holes[leak.hole] }

pub fn Station.patched_count(self) -> Size {
  claim if @is_airtight() { result == @leaks.size }

  @leaks.count(leak => @hole(leak).is_patched)
}

pub fn Station.is_airtight(self) -> Bool {
  claim result == every room in @air.rooms {
    every hole in room.holes { hole.is_patched }
  }

  not @air.rooms.any(room => room.is_holed())
}

// Whether the floor plan joins two rooms by a hatch that's open.
pub spec fn Station.has_open_way(self, one: Size, other: Size) -> Bool {
  any k, link in @deck.plan.links {
    ((link.near, link.far) == (one, other) or (link.near, link.far) == (other, one))
      and k < @air.hatches.size
      and @air.hatches[k].is_open
  }
}

// Whether the air's hatches join the same rooms as the floor plan's.
pub spec fn Station.has_hatches_as_planned(self) -> Bool {
  @air.hatches.size == @deck.plan.links.size and every k, link in @deck.plan.links {
    @air.hatches[k].near == link.near and @air.hatches[k].far == link.far
  }
}

pub fn Station.title(self, room: Size) -> Str { @deck.plan.modules[room].kind.title }

// A room's pressure, where 1.0 is 100 kPa.
pub fn Station.fullness(self, room: Size) -> F32 {
  F32(@air.rooms[room].pressure()) / F32(full_pressure)
}

// Debris from a storm's wave makes a hole in a room's wall.
pub fn Station.strike(edit self, room: Size, wall: Wall, wave: Size) {
  claim @air.rooms[room].holes
    == old @air.rooms[room].holes + [
      Hole {
        cell: @deck.cell(wall.tile),
        bore: if old @air.rooms[room].pressure() > 20 * kilopascal {
          breach_bore
        } else {
          pinhole_bores[4]
        },
      },
    ]

  is_torn = @air.rooms[room].pressure() > tearing_pressure
  @leaks.push(Leak { room, hole: @air.rooms[room].holes.size, wall, origin: :debris(wave) })
  @air.puncture(
    room,
    @deck.cell(wall.tile),
    if is_torn { breach_bore } else { pinhole_bores[pinhole_bores.size - 1] },
  )
}

// A patch covers the hull for this many tiles around its middle.
pub const patch_reach: F32 = 1.3

// Patches the open hole that's within reach of a place, and returns it, if there is one.
pub fn Station.patch_near(edit self, at: Vec2) -> Leak? {
  claim (result is none) == @air.has_the_holes_of(old @air)

  leak = try @leaks.first_where(
    leak => not @hole(leak).is_patched and (leak.wall.center() - at).length() <= patch_reach
  )
  @air.patch(leak.room, leak.hole)
  leak
}
