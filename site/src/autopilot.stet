// How the caretaker works when nobody is playing. It gives the same orders as a player can. It
// knows which rooms have holes, but finds each hole by following the draft. In a storm it only
// knows which rooms are marked, and not which of those will be struck.
import shading { Vec2 }
import ./air { Setting, hatch_limit }
import ./clock { ticks_a_second }
import ./draft
import ./game { Game }
import ./room { kilogram }
import ./route
import ./tiles { Tile }

// It follows the draft for this many tiles before it releases another puff. It traces that in small
// steps, so as not to pass over a hole's tile.
const stride: F32 = 4
const steps_a_stride = 40

// It enters a room by going this share of the way from the hatch to the pump. That's past the tube,
// and far enough in for the room to be sealed behind it.
const entry_share: F32 = 0.62

// A pump moves 24 kg in a second, so with less space in the tanks than this, or less air, it would
// stop almost as soon as it started.
const least_tank_space = 10 * kilogram
const least_tank_air = 15 * kilogram

// It pumps an airlock until the difference is this small. A leak may widen that again before the
// caretaker gets to the hatch.
const comfortable_strain = hatch_limit / 3

// The rest are pressures, where 1.0 is 100 kPa. Below this one, a room has no draft to follow.
const draftless_fullness: F32 = 0.03

// It pumps a marked room down to this. That keeps a hole small, and leaves a draft to follow.
const braced_fullness: F32 = 0.18

// During a warning it refills a room nearly all the way, since that makes space in the tanks.
const topped_up_fullness: F32 = 0.95

// At the end it only refills a room until its hatches would open on a full one, with 5 kPa to
// spare.
const tidy_fullness: F32 = 0.85

pub type Intent =
  | seeking
  | tracing(room: Size)
  | patching
  | locking_through(room: Size)
  | bracing
  | tidying

// It rests between orders, so that someone who's watching can keep up.
pub type Autopilot { pub readonly intent: Intent = :seeking, rest_ticks: Int = ticks_a_second }

pub fn Autopilot.new() -> Autopilot { Autopilot {} }

pub fn Autopilot.tick(edit self, edit game: Game) {
  // It only patches by errands, and any that it leaves is marked as its own.
  claim game.station.air.has_the_holes_of(old game.station.air)
  claim game.errand is none or game.is_on_autopilots_errand()
  claim game.was_helped == old game.was_helped

  if game.errand is none { @rest_or_give_orders(edit game) }
  game.leave_errand_to_autopilot()
}

fn Autopilot.rest_or_give_orders(edit self, edit game: Game) {
  @rest_ticks -= 1
  if @rest_ticks > 0 { return }
  (intent, rest) = give_orders(edit game)
  (@intent, @rest_ticks) = (intent, rest.ms() * ticks_a_second / 1000)
}

// Returns what it's up to, and how long to rest once the caretaker has done as it was told.
fn give_orders(edit game: Game) -> (Intent, Duration) {
  if game.storm?.is_warning == true {
    brace(edit game)
    return (:bracing, 200ms)
  }

  here = game.caretaker.room
  goal = nearest_holed_room(game) else {
    tidy(edit game)
    return (:tidying, 500ms)
  }

  (hatch, next) =
    route.first_hatch(game.station.air, here, goal) else return search(edit game, here)
  if needs_airlock(game, hatch) {
    even_out(edit game, here, next)
    return (:locking_through(next), 200ms)
  }

  stop_pumps(edit game)
  if not game.station.air.hatches[hatch].is_open { game.toggle_hatch(hatch) }
  door = game.station.deck.hatch_center(hatch)
  game.act_on(:floor(next, door.mix(game.station.deck.pump_tile(next).center(), entry_share)))
  (:seeking, if next == goal { 1500ms } else { 700ms })
}

fn nearest_holed_room(game: Game) -> Size? {
  distances = route.distances(game.station.air, game.caretaker.room)
  game.station.leaks
    .filter(leak => not game.station.hole(leak).is_patched)
    .map(leak => leak.room)
    .min_by(room => distances[room])
}

// ## Finding a hole

fn search(edit game: Game, room: Size) -> (Intent, Duration) {
  stop_pumps(edit game)
  if route.hatches_of(game.station.air, room)
      .any(hatch => game.station.air.hatches[hatch].is_open) {
    game.seal(room)
    return (:tracing(room), 1500ms)
  }

  // In a room that's all but empty, it goes by the frost.
  is_empty = game.station.fullness(room) < draftless_fullness
  end = downwind(game)
  for leak in copy game.station.leaks {
    is_found = leak.room == room and (is_empty or leak.wall.tile == Tile.under(end))
    if is_found and not game.station.hole(leak).is_patched {
      game.act_on(:hull(room, leak.wall.center()))
      return (:patching, 1200ms)
    }
  }

  game.act_on(:floor(room, end))
  (:tracing(room), 2500ms)
}

// Where the draft leads from the caretaker in one stride, or the hole that it gets to first.
fn downwind(game: Game) -> Vec2 {
  currents = draft.currents(game.station)
  var at = game.caretaker.at
  for _ in 0..steps_a_stride {
    if draft.current_at(currents, at).outlet != Vec2.zero() { break }
    at = draft.slide(
      currents,
      at,
      draft.velocity_at(currents, at).normalize_or_zero() * (stride / steps_a_stride),
    )
  }

  at
}

// ## Pumping

// Once the pumps have started, they run until the hatch would open with plenty to spare.
fn needs_airlock(game: Game, hatch: Size) -> Bool {
  air = game.station.air
  is_pumping = air.pumps.any(pump => pump.setting != :off)
  not route.can_pass(air, hatch) or (is_pumping and air.strain(hatch) > comfortable_strain)
}

// Empties the fuller of two rooms into the tanks. If those are full, it fills the other from them.
fn even_out(edit game: Game, one: Size, other: Size) {
  game.seal(one)
  game.seal(other)
  (high, low) = if game.station.fullness(one) > game.station.fullness(other) {
    (one, other)
  } else {
    (other, one)
  }

  has_room = game.station.air.tanks < game.station.air.capacity - least_tank_space
  stop_pumps(edit game)
  if has_room { game.set_pump(high, :emptying) } else { game.set_pump(low, :filling) }
}

// Seals the marked rooms, and pumps out as many as the tanks can take, the emptiest first. To make
// space there, it refills the sound rooms that aren't marked.
fn brace(edit game: Game) {
  stop_pumps(edit game)
  var space = game.station.air.capacity - game.station.air.tanks - least_tank_space
  rooms = List.filled_by(game.station.air.rooms.size, k => Size(k))
  for room in rooms.sorted_by(room => game.station.air.rooms[room].pressure()) {
    if game.is_marked(room) {
      game.seal(room)
      if space > 0 and game.station.fullness(room) > braced_fullness {
        game.set_pump(room, :emptying)
        space -= game.station.air.rooms[room].cells.sum()
      }
    } else if game.station.air.rooms[room].is_holed() {
      game.seal(room)
    } else if game.station.fullness(room) < topped_up_fullness
        and game.station.air.tanks > least_tank_air {
      game.set_pump(room, :filling)
    }
  }
}

fn stop_pumps(edit game: Game) {
  for room in 0..game.station.air.pumps.size { game.set_pump(room, :off) }
}

// With every leak patched, it refills the rooms that are low, and opens the hatches one by one.
fn tidy(edit game: Game) {
  for room in 0..game.station.air.pumps.size {
    is_low = game.station.fullness(room) < tidy_fullness and game.station.air.tanks > least_tank_air
    game.set_pump(room, if is_low { :filling } else { :off })
  }

  for hatch in 0..game.station.air.hatches.size {
    if not game.station.air.hatches[hatch].is_open and route.can_pass(game.station.air, hatch) {
      game.toggle_hatch(hatch)
      return
    }
  }
}
