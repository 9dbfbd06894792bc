// A storm is four waves of debris. Each marks some rooms, and then strikes all but one of them.
import random { Rng }
import ./clock { ticks_a_second }
import ./deck { Deck, Wall }
import ./room { kilogram }
import ./station { Station }
import ./tiles { Tile }

pub const wave_count = 4

const warning_ticks = 20 * ticks_a_second

// The next warning comes this long after a strike, even if there are still holes to patch.
const lull_ticks = 60 * ticks_a_second

// A hole is at least this many tiles from any earlier one.
const spacing = 3

data Hit { room: Size, wall: Wall }

// A wave marks the rooms that it will hit, and one more.
data Wave { hits: List<Hit>, spared: Size }

fn Wave.marks(self, room: Size) -> Bool { room == @spared or @hits.any(hit => hit.room == room) }

// `waves` is private, so neither the page nor the autopilot can tell which marked room is spared.
pub type Storm {
  waves: List<Wave>,
  // The latest wave whose warning has begun, counting from 1.
  pub readonly wave: Size = 1,
  pub readonly is_warning: Bool = true,
  // How long it has been since that warning began, or since its wave struck.
  pub readonly ticks: Size = 0,
}
  // Wave n makes n holes.
  claim @waves.size == wave_count and every k, wave in @waves { wave.hits.size == k + 1 }
  claim 1 <= @wave <= wave_count
  claim if @is_warning { @ticks < 20 * 60 }
  // Nothing that happens changes the marks or the holes' places.
  claim every method { identical(@waves, old @waves) }

// The same number always gives the same storm.
pub fn Storm.new(number: Size, deck: Deck) -> Storm {
  claim result.wave == 1 and result.is_warning and result.ticks == 0

  // Stream 0 has laid out the station.
  var rng = random.stream(number, 1), waves = List<Wave>(), holed = List<Tile>()
  for count in 1..=wave_count {
    marked = rng.sample(station.all_but_the_hub(), count + 1)
    var hits = List<Hit>()
    for k in 0..count {
      wall = bare_wall(deck, marked[k], holed, edit rng)
      holed.push(wall.tile)
      hits.push(Hit { room: marked[k], wall })
    }

    waves.push(Wave { hits, spared: marked[count] })
  }

  Storm { waves }
}

fn bare_wall(deck: Deck, room: Size, holed: [Tile], edit rng: Rng) -> Wall {
  walls = deck.walls(room).filter(wall => {
    station.can_be_holed(deck, room, wall) and holed.all(tile => are_apart(tile, wall.tile))
  })

  rng.choice(walls) else panic("every room has bare hull for four holes")
}

fn are_apart(one: Tile, other: Tile) -> Bool {
  (one.x - other.x).pow(2) + (one.y - other.y).pow(2) >= spacing * spacing
}

pub fn Storm.is_marked(self, room: Size) -> Bool { @is_warning and @waves[@wave - 1].marks(room) }

// How many waves have struck.
pub fn Storm.strikes(self) -> Size {
  if @is_warning { @wave - 1 } else { @wave }
}

// How long is left of a warning, rounded up.
pub fn Storm.seconds_left(self) -> Int? {
  if @is_warning { (warning_ticks - @ticks).ceil_div(ticks_a_second) } else { none }
}

// How many ticks a room has been marked for, if it is.
pub spec fn Storm.marked_for(self, room: Size) -> Int? {
  if @is_marked(room) { some(Int(@ticks)) } else { none }
}

pub type Turn = warned | struck

// Moves the storm on, and says if a warning has just begun or a wave has just struck.
pub fn Storm.tick(edit self, edit station: Station) -> Turn? {
  // A warning lasts 20 seconds. The next begins once every hole is patched, or after 60 seconds.
  claim (result == some(:struck)) == (old @is_warning and old @ticks + 1 == 20 * 60)
  claim (result == some(:warned))
    == (not old @is_warning
      and old @wave < 4
      and (old station.is_airtight() or old @ticks + 1 >= 60 * 60))
  claim (@wave, @is_warning, @ticks) == match result {
    none => (old @wave, old @is_warning, old @ticks + 1)
    some(:struck) => (old @wave, false, 0)
    some(:warned) => (old @wave + 1, true, 0)
  }

  // Only a strike touches the station. All that it does is to make holes, in rooms that were
  // marked.
  claim if result == some(:struck) {
    not station.is_airtight()
  } else {
    identical(station, old station)
  }

  claim station.air.has_only_been_holed_since(old station.air)
  claim every k, room in old station.air.rooms {
    station.air.rooms[k] == room or (old self).is_marked(k)
  }

  @ticks += 1
  if @is_warning {
    if @ticks < warning_ticks { return none }
    for hit in @waves[@wave - 1].hits { station.strike(hit.room, hit.wall, @wave) }
    (@is_warning, @ticks) = (false, 0)
    return :struck
  }

  if @wave == wave_count or (@ticks < lull_ticks and not station.is_airtight()) { return none }
  (@wave, @is_warning, @ticks) = (@wave + 1, true, 0)
  :warned
}

// The kilograms that have gone through the holes of each wave that has struck.
pub fn Storm.losses(self, station: Station) -> List<Int> {
  whole_kilograms(List.filled_by(@strikes(), k => {
    station.leaks.filter(leak => leak.origin == :debris(k + 1)).sum(leak => station.hole(leak).lost)
  }))
}

// Rounds each amount up or down, so that they add up to their total as the ledger rounds it.
fn whole_kilograms(amounts: [Int]) -> List<Int> {
  claim 0 <= result.sum() * kilogram - amounts.sum() < kilogram
  claim result.size == amounts.size
    and every k, amount in amounts { -kilogram < result[k] * kilogram - amount < kilogram }

  var rounded = List<Int>(), total = 0
  for amount in amounts {
    rounded.push((total + amount).ceil_div(kilogram) - total.ceil_div(kilogram))
    total += amount
  }

  rounded
}
