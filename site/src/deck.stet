// A station's floor, cut into tiles. Each tile is one cell of air in one room.
import shading { Vec2 }
import ./air { Hatch }
import ./plan { Bay, Link, Plan }
import ./room { Gap }
import ./tiles { Side, Tile }

// Rooms are numbered as the plan's modules are, and hatches as its links are.
pub data Place { room: Size, cell: Size }

// The hull on one side of a tile.
pub data Wall { tile: Tile, side: Side }

pub fn Wall.center(self) -> Vec2 { @tile.center() + @side.direction() * 0.5 }

// `floors` has the tile of each cell of each room, and `places` goes the other way, row by row.
pub type Deck {
  pub readonly plan: Plan,
  pub readonly floors: List<List<Tile>>,
  places: List<Place?>,
}
  claim @places.size == plan.width * plan.height

pub fn Deck.new(take layout: Plan) -> Deck {
  var floors = List.filled(layout.modules.size, List<Tile>()), places = List<Place?>()
  for k in 0..plan.width * plan.height {
    tile = Tile { x: k % plan.width, y: k / plan.width }
    if layout.module_in(Bay.of(tile)) is some(room)
        and layout.modules[room].distance(tile.center()) < 0.0 {
      places.push(Place { room, cell: floors[room].size })
      floors[room].push(tile)
    } else {
      places.push(none)
    }
  }

  Deck { plan: layout, floors, places }
}

// Where a tile comes in a list of all of them, row by row.
pub fn index_of(tile: Tile) -> Int { tile.y * plan.width + tile.x }

pub fn Deck.place(self, tile: Tile) -> Place? {
  if not (0 <= tile.x < plan.width and 0 <= tile.y < plan.height) { return none }
  @places[index_of(tile)]
}

pub fn Deck.room_at(self, at: Vec2) -> Size? {
  claim never panics

  @place(Tile.under(at))?.room
}

pub fn Deck.cell(self, tile: Tile) -> Size {
  @place(tile)?.cell else panic("there's no floor here")
}

// Each pair of a room's cells that touch. They all run east or south.
pub fn Deck.gaps(self, room: Size) -> List<Gap> {
  var gaps = List<Gap>()
  for side in [Side.east, Side.south] {
    for from, tile in @floors[room] {
      if @place(tile.toward(side)) is some(next) and next.room == room {
        gaps.push(Gap { from, to: next.cell })
      }
    }
  }

  gaps
}

pub fn Deck.walls(self, room: Size) -> List<Wall> {
  @floors[room].flat_map(tile => {
    Side.all.filter(side => @place(tile.toward(side)) is none).map(side => Wall { tile, side })
  })
}

// The three tiles that touch a hatch on its near side.
pub fn Deck.threshold(self, link: Link) -> List<Tile> {
  middle = @plan.modules[link.near].bay.edge(link.side)
  along: Side = if link.side.dx == 0 { :east } else { :south }
  List.filled_by(3, k => middle.toward(along, k - 1))
}

pub fn Deck.hatch(self, link: Link, is_open: Bool) -> Hatch {
  gaps = @threshold(link).map(tile => Gap { from: @cell(tile), to: @cell(tile.toward(link.side)) })
  Hatch { near: link.near, far: link.far, gaps, is_open }
}

pub fn Deck.hatch_center(self, hatch: Size) -> Vec2 {
  link = @plan.links[hatch]
  @plan.modules[link.near].bay.edge(link.side).center() + link.side.direction() * 0.5
}

pub fn Deck.hatch_between(self, one: Size, other: Size) -> Size? {
  @plan.links.find_where(
    link => (link.near, link.far) == (one, other) or (link.near, link.far) == (other, one)
  )
}

// Each room's pump is set into the middle of its floor.
pub fn Deck.pump_tile(self, room: Size) -> Tile { @plan.modules[room].bay.middle() }
