// A whole station: its deck, its air, and the leaks that it hides.
import random { Rng }
import shading { Vec2 }
import ./air { Air, Pump }
import ./deck { Deck, Wall }
import ./plan { Plan }
import ./room { Bore, Hole, Room, kilogram, kilopascal }

// The air takes this many steps in a second.
pub const steps_a_second = 240

// A station has the first three, four or five of these holes. The largest hides the draft of the
// others until it's shut off or patched.
const pinholes: [Bore; _] = [5500, 3400, 2400, 1700, 1200]

// It also has one larger hole, in a room that shut its own hatches when most of its air had gone.
const breach: Bore = 8000
const breach_pressure = 40 * kilopascal

// The tanks have room for the air of two rooms or so, which is too little to empty the station.
const reserve = 120 * kilogram
const headroom = 280 * kilogram

// Where one of the air's holes is in the hull.
pub data Leak { room: Size, hole: Size, wall: Wall }

pub type Station {
  pub readonly number: Size,
  pub readonly deck: Deck,
  pub readonly leaks: List<Leak>,
  pub air: Air,
}

// The same number always gives the same station.
pub fn Station.new(number: Size) -> Station {
  var rng = random.new(number)
  deck = Deck(Plan.generate(edit rng))
  breached = least_connected(deck.plan)
  var rooms = List.filled_by(plan.module_count, k => {
    pressure = if k == breached { breach_pressure } else { kilogram }
    Room { cells: List.filled(deck.floors[k].size, pressure), gaps: deck.gaps(k) }
  })

  // The breached room keeps a whole number of kilograms, as every other room does.
  rooms[breached].cells[0] += (-rooms[breached].cells.sum()).floor_mod(kilogram)
  leaks = puncture(deck, edit rooms, breached, edit rng)
  pumps = List.filled_by(plan.module_count, k => Pump { cell: deck.cell(deck.pump_tile(k)) })
  hatches = deck.plan.links.map(
    link => deck.hatch(link, is_open: link.near != breached and link.far != breached)
  )
  Station { number, deck, leaks, air: Air.new(rooms, pumps, hatches, reserve, headroom) }
}

// A room at the edge of the station, and never the hub, where the caretaker starts.
fn least_connected(layout: Plan) -> Size {
  rooms = List.filled_by(plan.module_count - 1, k => k + 1)
  rooms.min_by(k => plan.exits(layout.links, k).size) else panic("a station has rooms")
}

// Makes the breach in its room, and scatters the pinholes over the others, well apart.
fn puncture(deck: Deck, edit rooms: List<Room>, breached: Size, edit rng: Rng) -> List<Leak> {
  var leaks = List<Leak>()
  bores = [breach] + pinholes[..3 + rng.below(3)]
  while leaks.size < bores.size {
    room = rng.below(rooms.size)
    wall = rng.choice(deck.walls(room)) else continue
    if (room == breached) != leaks.is_empty() or not can_be_holed(deck, room, wall) { continue }
    if leaks.any(leak => (leak.wall.center() - wall.center()).length() < 7.0) { continue }
    rooms[room].holes.push(Hole { cell: deck.cell(wall.tile), bore: bores[leaks.size] })
    leaks.push(Leak { room, hole: rooms[room].holes.size - 1, wall })
  }

  leaks
}

// A hole is away from the tubes, at a place where a tile's edge lies on the hull as it's drawn.
fn can_be_holed(deck: Deck, room: Size, wall: Wall) -> Bool {
  module = deck.plan.modules[room]
  module.body.distance(wall.center()).abs() < 0.05
    and module.tube_distance(wall.center()) > 1.0
}

pub fn Station.hole(self, leak: Leak) -> Hole { @air.rooms[leak.room].holes[leak.hole] }

pub fn Station.patched_count(self) -> Size { @leaks.count(leak => @hole(leak).is_patched) }

pub fn Station.is_airtight(self) -> Bool { not @air.rooms.any(room => room.is_holed()) }

pub fn Station.title(self, room: Size) -> Str { @deck.plan.modules[room].kind.title }

// A room's pressure, where 1.0 is 100 kPa.
pub fn Station.fullness(self, room: Size) -> F32 {
  F32(@air.rooms[room].pressure()) / F32(kilogram)
}

// A patch covers the hull for this many tiles around its middle.
pub const patch_reach: F32 = 1.3

// Patches the open hole that's within reach of a place, and returns it, if there is one.
pub fn Station.patch_near(edit self, at: Vec2) -> Leak? {
  leak = try @leaks.first_where(
    leak => not @hole(leak).is_patched and (leak.wall.center() - at).length() <= patch_reach
  )
  @air.patch(leak.room, leak.hole)
  leak
}
