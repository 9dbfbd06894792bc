// One attempt at saving a station: what the player can ask for, and what happens as time passes.
part restore

import shading { Vec2 }
import ./air { Air, Setting }
import ./caretaker { Caretaker, girth }
import ./clock { tick_seconds, ticks_a_second }
import ./room { full_pressure, kilogram, kilopascal }
import ./route
import ./station { Station, steps_a_second }
import ./storm { Storm }
import ./target { Target }

// The air has been leaking for this long when a game begins, so a draft is already blowing.
const seconds_to_wake = 5

// A patch takes this long, whether or not there turns out to be a hole under it.
const patch_ticks = 80

// A pump stops once its room is this close to empty, or to full.
pub const pump_tolerance = kilopascal / 4

pub table Kind | title: Str {
  station      | "Station"
  storm        | "Storm"
}

pub type Job = puff | patch

// The caretaker goes to `stand`, and does the job at `at`. `ticks` is how long that has taken so
// far. `is_autopilots` is whether the autopilot gave it, or has been in charge at any time since.
pub data Errand { job: Job, at: Vec2, stand: Vec2, ticks: Int = 0, is_autopilots: Bool = false }

pub fn Errand.progress(self) -> F32 { F32(@ticks) / F32(patch_ticks) }

// Something that the player should hear about. A hatch that's `refused` was touched or was in the
// caretaker's way. Those that `stayed_shut` refused one order of Restore or Seal.
pub type Event =
  | puffed(at: Vec2)
  | refused(hatch: Size)
  | stayed_shut(hatches: List<Size>)
  | patched(room: Size)
  | missed
  | tanks_full
  | tanks_empty
  | restored
  | warned
  | struck
  | lost

pub type Game {
  pub readonly station: Station,
  pub readonly caretaker: Caretaker,
  pub readonly storm: Storm? = none,
  pub readonly errand: Errand? = none,
  pub readonly ticks: Int = 0,
  // The tick at which the last leak was patched, if that saved the station.
  pub readonly finished_at: Int? = none,
  // Whether any of the autopilot's errands has patched a leak.
  pub readonly was_helped: Bool = false,
  // Whether Restore is waiting for its refills. Any other order to a pump calls it off, so every
  // pump that's running then is one of those.
  pub readonly is_restoring: Bool = false,
  events: List<Event> = [],
}
  // ## The air and its holes
  // Nothing in a game goes around the air's rules, as it could by swapping in other air.
  claim every method { @station.air.keeps_the_rules_since(old @station.air) }
  // A pump only starts when it's told to, so none drains a room that was left sealed.
  claim every method except [set_pump, act_on, toggle_restore] {
    @station.air.has_started_no_pump_since(old @station.air)
  }
  // A hole keeps its place and its size, and a patch never comes off.
  claim every method { @station.air.has_kept_the_holes_of(old @station.air) }

  // ## The caretaker and the hatches
  // The caretaker is always on a room's floor, and only gets to another through an open hatch.
  claim @caretaker.is_in_its_room(@station.deck) and @station.has_hatches_as_planned()
  claim every method {
    @caretaker.room == old @caretaker.room
      or @station.has_open_way(old @caretaker.room, @caretaker.room)
  }
  // A hatch stays as it was last set, except while the caretaker holds it open to get through. The
  // two methods that can finish a Restore have their own claims.
  claim every pub method except [act_on, toggle_hatch, seal, unseal, toggle_restore, tick] {
    @has_left_the_hatches_since(old self)
  }

  // ## Restore
  // Restore only starts when it's asked for, so once it's called off it stays off.
  claim every method except [toggle_restore] { old @is_restoring or not @is_restoring }
  // Restore never pumps a room out, so the tanks never gain while it's on.
  claim if @is_restoring { not @has_a_pump(:emptying) }
  claim every pub method {
    if old @is_restoring { @station.air.tanks <= old @station.air.tanks }
  }

  // ## The autopilot's help
  // It becomes a helped game just when an errand of the autopilot's patches a hole, and stays one.
  claim every pub method {
    @was_helped
      == (old @was_helped
        or (old @is_on_autopilots_errand() and @station.air.was_patched_since(old @station.air)))
  }
  // Working the hatches and pumps leaves an errand as it was, and so doesn't make it the player's.
  claim every pub method except [tick, act_on, leave_errand_to_autopilot] {
    identical(@errand, old @errand)
  }

  // ## Storms
  // A storm stays a storm, and an ordinary station never becomes one.
  claim every method { @kind() == old @kind() }
  // Only a tick moves the clock or the storm, and so the time that a room has been marked for.
  claim every pub method except [tick] { identical(@storm, old @storm) and @ticks == old @ticks }
  // A hole only ever appears in a room that a storm has had marked for the last 20 seconds. Those
  // are 20 * 60 ticks, and the strike comes in the last, so one fewer had gone by before it.
  claim every method {
    every k, room in old @station.air.rooms {
      @station.air.rooms[k].holes.size == room.holes.size
        or (old @marked_for(k) == some(20 * 60 - 1) and not @is_marked(k))
    }
  }

  // ## The end
  // A game is finished just when every hole is patched, unless a wave is to come or it's lost.
  claim (@finished_at is not none) == is_saved(@station, @storm)
  // Whatever is done once it's finished, its time and the air aboard stay as they were, and so its
  // score.
  claim every method {
    if old @finished_at is not none {
      @finished_at == old @finished_at and @station.air.aboard() == old @station.air.aboard()
    }
  }
  // A storm that's lost stays lost, with as much air in space, and no score.
  claim every pub method {
    if old @is_lost() {
      @is_lost()
        and @finished_at is none
        and @ticks == old @ticks
        and @station.air.space == old @station.air.space
        and identical(@storm, old @storm)
    }
  }

pub fn Game.new(number: Size) -> Game {
  claim not result.was_helped and result.finished_at is none and not result.is_restoring

  var here = Station(number)
  for _ in 0..seconds_to_wake * steps_a_second { here.air.step() }
  Game { caretaker: caretaker_in_the_hub(here), station: here }
}

pub fn Game.in_storm(number: Size) -> Game {
  claim not result.was_helped and result.finished_at is none and result.station.is_airtight()
  claim result.storm is some(weather) and weather.strikes() == 0 and weather.ticks == 0
  claim not result.is_restoring

  here = Station.intact(number)
  Game { caretaker: caretaker_in_the_hub(here), storm: Storm(number, here.deck), station: here }
}

fn caretaker_in_the_hub(here: Station) -> Caretaker {
  at = here.deck.pump_tile(station.hub).center() + shading.vec2(0, 4)
  Caretaker { at, room: here.deck.room_at(at) else panic("the hub has a floor") }
}

// ## How it stands

pub fn Game.kind(self) -> Kind {
  if @storm is none { :station } else { :storm }
}

pub fn Game.seconds(self) -> F32 { F32(@ticks) * tick_seconds }

pub fn Game.is_lost(self) -> Bool {
  claim result == (@storm is not none and @station.air.space > @station.air.aboard())

  @storm is not none and is_over_half_gone(@station.air)
}

fn is_over_half_gone(air: Air) -> Bool { 2 * air.space > air.supply }

fn is_saved(here: Station, in_storm: Storm?) -> Bool {
  weather = in_storm else return here.is_airtight()
  here.is_airtight() and weather.strikes() == storm.wave_count and not is_over_half_gone(here.air)
}

// The air that's left, in kilograms, once every leak is patched for good.
pub fn Game.score(self) -> Int? {
  claim match @storm {
    none => (result is not none) == @station.is_airtight()
    some(weather) => (result is not none)
      == (@station.is_airtight()
        and weather.strikes() == 4
        and 2 * @station.air.space <= @station.air.supply)
  }

  claim if result is some(score) { score == @station.air.aboard() / kilogram }

  if @finished_at is none { none } else { @station.air.tally().aboard() }
}

pub fn Game.has_ended(self) -> Bool { @finished_at is not none or @is_lost() }

// Whether there's anything to lose by leaving.
pub fn Game.is_under_way(self) -> Bool {
  has_begun = if @storm is some(weather) {
    weather.strikes() > 0
  } else {
    @station.patched_count() > 0
  }

  has_begun and not @has_ended()
}

pub fn Game.is_marked(self, room: Size) -> Bool {
  @storm is some(weather) and weather.is_marked(room)
}

pub fn Game.take_events(edit self) -> List<Event> { replace(edit @events, []) }

// ## Orders
// Hatches and pumps are worked from afar. For the rest, the caretaker has to go there.

pub fn Game.act_on(edit self, target: Target) {
  claim if target is :hatch(_) | :pump(_) { identical(@errand, old @errand) }
  claim @is_restoring == (old @is_restoring and target is :floor(_, _) | :hull(_, _))
  claim every k, pump in old @station.air.pumps {
    target == :pump(k) or @station.air.pumps[k].setting == pump.setting
  }

  claim every k in 0..@station.air.hatches.size {
    target == :hatch(k) or @is_to_stay_open(k) == old @is_to_stay_open(k)
  }

  match target {
    :hatch(number) => @toggle_hatch(number)
    :pump(room) => @set_pump(room, @next_setting(room))
    :floor(room, at) => @send(:puff, room, at)
    :hull(room, at) => @send(:patch, room, at)
  }
}

pub fn Game.toggle_hatch(edit self, hatch: Size) {
  claim @station.air.hatches[hatch].is_open
    == (not old @station.air.hatches[hatch].is_open
      and old air.is_balanced(@station.air.hatches[hatch], @station.air.rooms))
  claim every k, other in old @station.air.hatches {
    k == hatch or @station.air.hatches[k] == other
  }

  claim not @is_restoring

  @call_off_restore()

  // The player's choice stands, even if the caretaker was going to shut this hatch.
  if @caretaker.left_open == hatch { @caretaker.left_open = none }
  if @station.air.hatches[hatch].is_open {
    @station.air.shut(hatch)
  } else if not @station.air.open(hatch) {
    @events.push(:refused(hatch))
  }
}

// Shuts all of a room's hatches.
pub fn Game.seal(edit self, room: Size) {
  claim air.is_shut_in(room, @station.air.hatches)
  claim @has_left_other_hatches_since(old self, room) and not @is_restoring

  @call_off_restore()
  for hatch in route.hatches_of(@station.air, room) {
    if @station.air.hatches[hatch].is_open { @toggle_hatch(hatch) }
  }
}

// Opens those of a room's hatches that are within the limit.
pub fn Game.unseal(edit self, room: Size) {
  claim every k, hatch in old @station.air.hatches {
    if hatch.near == room or hatch.far == room {
      @station.air.hatches[k].is_open
        == (hatch.is_open or air.is_balanced(hatch, old @station.air.rooms))
    }
  }

  claim @has_left_other_hatches_since(old self, room) and not @is_restoring

  @call_off_restore()
  own = route.hatches_of(@station.air, room)
  for done, hatch in own {
    invariant every k, was in old @station.air.hatches {
      @station.air.hatches[k].is_open
        == (was.is_open or (own[..done].has(k) and air.is_balanced(was, old @station.air.rooms)))
    }

    _ = @station.air.open(hatch)
  }

  @report_shut(own)
}

fn Game.report_shut(edit self, asked: [Size]) {
  shut = asked.filter(hatch => not @station.air.hatches[hatch].is_open)
  if not shut.is_empty() { @events.push(:stayed_shut(shut)) }
}

pub fn Game.set_pump(edit self, room: Size, setting: Setting) {
  claim every k, pump in old @station.air.pumps {
    @station.air.pumps[k].setting == if k == room { setting } else { pump.setting }
  }

  claim not @is_restoring

  @call_off_restore()
  @station.air.set_pump(room, setting)
}

// A touch stops a pump that's running. Otherwise it empties a room, unless that's nearly empty.
pub fn Game.next_setting(self, room: Size) -> Setting {
  if @station.air.pumps[room].setting != :off { return :off }
  if @station.fullness(room) < 0.1 { :filling } else { :emptying }
}

// The errand stays the autopilot's, even if the player takes over before it's done.
pub fn Game.leave_errand_to_autopilot(edit self) {
  if edit @errand is some(errand) { errand.is_autopilots = true }
}

fn Game.send(edit self, job: Job, room: Size, at: Vec2) {
  module = @station.deck.plan.modules[room]
  @errand = Errand {
    job,
    at,
    stand: module.kept_inside(at, if job == :patch { 1.25 } else { girth }),
  }
}

// ## Time

pub fn Game.tick(edit self) {
  // Only an errand patches a hole, and time doesn't change whose errand it is.
  claim old @errand is not none or not @station.air.was_patched_since(old @station.air)
  claim @errand is none or @is_on_autopilots_errand() == old @is_on_autopilots_errand()

  // With no errand, the caretaker holds no hatch open.
  claim old @is_lost() or @errand is not none or @caretaker.left_open is none

  // A room's time as a marked one starts at 0, and goes up with the clock.
  claim every room: Size {
    if not @is_lost() and @marked_for(room) is some(ticks) {
      ticks == 0 or old @marked_for(room) == some(ticks - 1)
    }
  }

  // Time leaves the hatches as they were set, until Restore's last refill has stopped. Only that
  // ends it, or the storm's being lost.
  claim if old @is_restoring and not @has_a_pump(:filling) and not @is_lost() {
    not @is_restoring and @has_opened_up_since(old self)
  } else {
    @has_left_the_hatches_since(old self) and (@is_lost() or @is_restoring == old @is_restoring)
  }

  claim if @is_lost() and not old @is_lost() { not @is_restoring }
  claim if old @is_restoring and not @is_lost() { @has_stopped_refills_since(old self) }

  // Once a storm is lost, everything stops.
  claim if old @is_lost() { identical(self, old self) }

  if @is_lost() { return }
  @ticks += 1
  @move_air()
  if @errand.take() is some(errand) { @run(errand) } else { @caretaker.brake(tick_seconds) }

  // An errand may end too near a hatch for the caretaker to have shut it on the way.
  if @errand is none { @caretaker.shut_behind(edit @station) }
  @caretaker.coast(edit @station, tick_seconds)
  prove @has_left_the_hatches_since(old self)
  if @is_lost() {
    @call_off_restore()
    @events.push(:lost)
  } else {
    @open_up_if_refilled()
    @move_storm()
  }
}

// This comes last in a tick, so that a warning follows the last patch at once.
fn Game.move_storm(edit self) {
  claim @station.air.has_only_been_holed_since(old @station.air)

  if edit @storm is some(weather) and weather.tick(edit @station) is some(turn) {
    @events.push(if turn == :warned { :warned } else { :struck })
  }
}

fn Game.move_air(edit self) {
  claim @station.air.has_the_holes_of(old @station.air) and @was_helped == old @was_helped
  claim every k, hatch in old @station.air.hatches {
    @station.air.hatches[k].is_open == hatch.is_open
  }

  claim @is_restoring == old @is_restoring
  claim if @is_restoring {
    @has_stopped_refills_since(old self) and @station.air.tanks <= old @station.air.tanks
  }

  for _ in 0..steps_a_second / ticks_a_second { @station.air.step() }
  @stop_finished_pumps()
}

fn Game.stop_finished_pumps(edit self) {
  claim (@station.air.rooms, @station.air.hatches, @station.air.tanks, @station.air.space)
    == old (@station.air.rooms, @station.air.hatches, @station.air.tanks, @station.air.space)
  claim @is_restoring == old @is_restoring
  claim if @is_restoring { @has_stopped_refills_since(old self) }

  for room in 0..@station.air.pumps.size {
    invariant if @is_restoring {
      every k, pump in old @station.air.pumps {
        (@station.air.pumps[k].setting == :filling)
          == (pump.setting == :filling and (k >= room or (old self).needs_refilling(k)))
      }
    }

    @stop_pump_if_done(room)
  }
}

fn Game.stop_pump_if_done(edit self, room: Size) {
  news = @news_of_tanks(room)
  if news is some(event) { @events.push(event) }

  // This isn't an order, so it doesn't call Restore off.
  if news is not none or @has_pumped_enough(room) { @station.air.set_pump(room, :off) }
}

// What to tell the player, if the tanks won't let a room's pump go on.
fn Game.news_of_tanks(self, room: Size) -> Event? {
  match @station.air.pumps[room].setting {
    :emptying if @station.air.tanks == @station.air.capacity => :tanks_full
    :filling if @station.air.tanks == 0 => :tanks_empty
    else => none
  }
}

fn Game.has_pumped_enough(self, room: Size) -> Bool {
  match @station.air.pumps[room].setting {
    :off => false
    :emptying => @station.air.rooms[room].pressure() < pump_tolerance
    :filling => @station.air.rooms[room].pressure() > full_pressure - pump_tolerance
      or (@is_restoring and not is_low(@station.air, room))
  }
}

// Carries the errand on for one tick, and keeps it if there's more to do.
fn Game.run(edit self, errand: Errand) {
  claim @was_helped
    == (old @was_helped
      or (errand.is_autopilots and @station.air.was_patched_since(old @station.air)))
  claim every k, room in old @station.air.rooms {
    @station.air.rooms[k].cells == room.cells and @station.air.rooms[k].lost() == room.lost()
  }

  claim @has_left_the_hatches_since(old self)

  match @caretaker.travel(edit @station, errand.stand, tick_seconds) {
    :on_the_way => @errand = errand
    :refused(hatch) => @events.push(:refused(hatch))
    :arrived if errand.job == :puff => @events.push(:puffed(errand.at))
    :arrived if errand.ticks < patch_ticks => {
      @caretaker.turn(errand.at - errand.stand, tick_seconds)
      @errand = Errand { ..errand, ticks: errand.ticks + 1 }
    }
    :arrived => @finish_patch(errand)
  }
}

fn Game.finish_patch(edit self, errand: Errand) {
  leak = @station.patch_near(errand.at) else {
    @events.push(:missed)
    return
  }

  @events.push(:patched(leak.room))
  if errand.is_autopilots { @was_helped = true }
  if is_saved(@station, @storm) { @finished_at = @ticks }
}

// ## The terms of the claims

// Whether a hatch is open, and not just for the caretaker to get through.
spec fn Game.is_to_stay_open(self, hatch: Size) -> Bool {
  @station.air.hatches[hatch].is_open and @caretaker.left_open != some(hatch)
}

// Whether each hatch is to be left as it was going to be.
spec fn Game.has_left_the_hatches_since(self, before: Game) -> Bool {
  every k in 0..@station.air.hatches.size { @is_to_stay_open(k) == before.is_to_stay_open(k) }
}

// Whether each hatch that isn't this room's is as it was, and is to be left as it was going to be.
spec fn Game.has_left_other_hatches_since(self, before: Game, room: Size) -> Bool {
  every k, hatch in before.station.air.hatches {
    if hatch.near != room and hatch.far != room {
      @station.air.hatches[k] == hatch and @is_to_stay_open(k) == before.is_to_stay_open(k)
    }
  }
}

pub spec fn Game.is_on_autopilots_errand(self) -> Bool {
  @errand is some(errand) and errand.is_autopilots
}

// How many ticks a storm has had a room marked for, if it's marked.
spec fn Game.marked_for(self, room: Size) -> Int? { @storm?.marked_for(room) }
