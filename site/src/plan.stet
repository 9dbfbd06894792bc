// The shape of a station: modules in the bays of a grid, with tubes between them.
import random { Rng }
import shading { Vec2, vec2 }
import ./tiles { Side, Slab, Tile }

// The station and all that's fixed to it fit in this many tiles.
pub const width = columns * bay_width
pub const height = rows * bay_height

const columns = 4
const rows = 3
pub const bay_width = 17
pub const bay_height = 15
pub const module_count = 9

// A tube is three tiles wide.
pub const tube_radius: F32 = 1.5

// A short title has six letters at most, and is the start of just one whole one.
pub table Kind | title: Str   | short_title: Str | corner: F32 {
  hub          | "Hub"        | "Hub"            | 4.0
  greenhouse   | "Greenhouse" | "Green"          | 3.0
  quarters     | "Quarters"   | "Quart"          | 2.0
  galley       | "Galley"     | "Galley"         | 2.0
  laboratory   | "Laboratory" | "Lab"            | 1.5
  stores       | "Stores"     | "Stores"         | 1.0
  reactor      | "Reactor"    | "React"          | 3.5
  cupola       | "Cupola"     | "Cupola"         | 4.0
  workshop     | "Workshop"   | "Work"           | 1.5
  bridge       | "Bridge"     | "Bridge"         | 3.0
}

// A place in the grid that can hold a module. Tubes run through its middle.
pub data Bay { column: Int, row: Int }

pub fn Bay.all() -> List<Bay> {
  List.filled_by(columns * rows, k => Bay { column: k % columns, row: k / columns })
}

pub fn Bay.of(tile: Tile) -> Bay {
  Bay { column: tile.x.floor_div(bay_width), row: tile.y.floor_div(bay_height) }
}

pub fn Bay.toward(self, side: Side) -> Bay {
  Bay { column: @column + side.dx, row: @row + side.dy }
}

pub fn Bay.middle(self) -> Tile {
  Tile { x: @column * bay_width + bay_width / 2, y: @row * bay_height + bay_height / 2 }
}

// The last tile of the bay, going from its middle toward one side.
pub fn Bay.edge(self, side: Side) -> Tile {
  @middle().toward(side, if side.dx == 0 { bay_height / 2 } else { bay_width / 2 })
}

pub fn Bay.bounds(self) -> Slab {
  Slab { center: @middle().center(), half: vec2(F32(bay_width), F32(bay_height)) / 2.0 }
}

// A module's floor is its body, and the two tubes that cross in it. A tube that leads nowhere stays
// inside the body.
pub data Module { kind: Kind, bay: Bay, body: Slab, across: Slab, down: Slab }

// How far a point is outside the module's floor. On the floor, that's negative.
pub fn Module.distance(self, at: Vec2) -> F32 { min(@body.distance(at), @tube_distance(at)) }

pub fn Module.tube_distance(self, at: Vec2) -> F32 { min(@across.distance(at), @down.distance(at)) }

// The way toward the nearest wall from inside, and away from it from outside. It's 1.0 long.
pub fn Module.outward(self, at: Vec2) -> Vec2 {
  tube = if @across.distance(at) < @down.distance(at) { @across } else { @down }
  nearest = if @body.distance(at) <= tube.distance(at) { @body } else { tube }
  nearest.outward(at)
}

// The same point, moved in from the wall if it's less than `margin` inside.
pub fn Module.kept_inside(self, at: Vec2, margin: F32) -> Vec2 {
  var moved = at
  for _ in 0..3 { moved -= @outward(moved) * max(@distance(moved) + margin, 0) }
  moved
}

// A tube leaves module `near` by this side, and meets module `far` at a hatch on the bay's edge.
pub data Link { near: Size, far: Size, side: Side }

pub data Plan { modules: List<Module>, links: List<Link> }

pub fn Plan.generate(edit rng: Rng) -> Plan {
  var (bays, links) = grow(edit rng)
  add_loops(bays, edit links, edit rng)
  var kinds = Kind.all.filter(kind => kind != :hub)
  rng.shuffle(edit kinds)
  kinds.insert(0, :hub)
  modules = List.filled_by(bays.size, k => shape(kinds[k], bays[k], exits(links, k), edit rng))
  Plan { modules, links }
}

pub fn Plan.module_in(self, bay: Bay) -> Size? { @modules.find_where(module => module.bay == bay) }

// Adds one module at a time beside one that's there, so that all of them are joined to the first.
fn grow(edit rng: Rng) -> (List<Bay>, List<Link>) {
  var bays: List<Bay> = [Bay { column: 1 + rng.below(2), row: 1 }], links = List<Link>()
  while bays.size < module_count {
    (near, side) = (rng.below(bays.size), Side.all[rng.below(4)])
    bay = bays[near].toward(side)
    if bays.has(bay) or not Bay.all().has(bay) { continue }
    links.push(Link { near, far: bays.size, side })
    bays.push(bay)
  }

  (bays, links)
}

// Joins one or two more pairs of neighbors, so that there's sometimes a way around a shut hatch.
fn add_loops(bays: [Bay], edit links: List<Link>, edit rng: Rng) {
  var spare = List<Link>()
  for near, bay in bays {
    for side in [Side.east, Side.south] {
      far = bays.find(bay.toward(side)) else continue
      if not exits(links, near).has(side) { spare.push(Link { near, far, side }) }
    }
  }

  count = min(spare.size, 1 + rng.below(2))
  links.append(rng.sample(spare, count))
}

// The sides by which tubes leave a module.
pub fn exits(links: [Link], module: Size) -> List<Side> {
  links.filter(link => link.near == module).map(link => link.side)
    + links.filter(link => link.far == module).map(link => link.side.opposite())
}

fn shape(kind: Kind, bay: Bay, exits: [Side], edit rng: Rng) -> Module {
  middle = bay.middle().center()
  is_round = kind is :hub | :cupola | :reactor
  (top_left, bottom_right) = if is_round {
    (vec2(5.5, 5.5), vec2(5.5, 5.5))
  } else {
    (random_reach(edit rng), random_reach(edit rng))
  }

  Module {
    kind,
    bay,
    body: Slab.between(middle - top_left, middle + bottom_right, corner: kind.corner),
    across: tube(bay, :west, :east, exits),
    down: tube(bay, :north, :south, exits),
  }
}

// How far a body reaches from the middle of its bay. It leaves two tiles for each tube.
fn random_reach(edit rng: Rng) -> Vec2 {
  vec2(5.5 + F32(rng.below(2)), 4.5 + F32(rng.below(2)) - F32(rng.below(2)) * F32(rng.below(2)))
}

// A tube runs a little past the edge of its bay, so that it has no end wall at the hatch.
fn tube(bay: Bay, from: Side, to: Side, exits: [Side]) -> Slab {
  start = if exits.has(from) { bay.edge(from).toward(from, 2) } else { bay.middle() }
  end = if exits.has(to) { bay.edge(to).toward(to, 2) } else { bay.middle() }
  Slab.between(start.center() - tube_radius, end.center() + tube_radius)
}
