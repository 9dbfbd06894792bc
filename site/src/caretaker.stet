// The caretaker, who floats from room to room in a pressure suit.
import shading { Vec2, saturate, vec2 }
import ./deck { Deck }
import ./route
import ./station { Station }

const top_speed: F32 = 8.5

// The caretaker keeps this far from the walls.
pub const girth: F32 = 0.7

// `facing` is 1.0 long. `left_open` is a hatch that was opened to get through, and is to be shut
// again.
pub data Caretaker {
  at: Vec2,
  room: Size = 0,
  velocity: Vec2 = Vec2.zero(),
  facing: Vec2 = vec2(0, 1),
  left_open: Size? = none,
}

// Whether the tile under the caretaker is the floor of the room that it's said to be in.
pub spec fn Caretaker.is_in_its_room(self, deck: Deck) -> Bool { deck.room_at(@at) == some(@room) }

pub type Progress = on_the_way | arrived | refused(hatch: Size)

// Goes a little further toward a place on the floor. Any hatch on the way is left as it was found.
pub fn Caretaker.travel(edit self, edit station: Station, goal: Vec2, seconds: F32) -> Progress {
  claim station.air.has_only_worked_hatches_since(old station.air)
  claim @room == old @room and identical(@at, old @at)

  goal_room = station.deck.room_at(goal) else panic("the goal isn't on the floor")
  module = copy station.deck.plan.modules[@room]
  (hatch, _) = route.first_hatch(station.air, @room, goal_room) else {
    speed = min((goal - @at).length() * 3.5, top_speed)
    @steer(route.aim(module, @at, goal), speed, seconds)
    return if (goal - @at).length() < 0.25 { :arrived } else { :on_the_way }
  }

  door = station.deck.hatch_center(hatch)
  forward = (door - module.bay.middle().center()).normalize_or_zero()
  if not station.air.hatches[hatch].is_open and (door - @at).length() < 3 {
    if not station.air.open(hatch) { return :refused(hatch) }
    @shut_behind(edit station)
    @left_open = hatch
  }

  @steer(route.aim(module, @at, door + forward), top_speed, seconds)
  :on_the_way
}

fn Caretaker.steer(edit self, toward: Vec2, speed: F32, seconds: F32) {
  heading = (toward - @at).normalize_or_zero()
  @velocity = @velocity.mix(heading * speed, saturate(seconds * 7))
  if speed > 1 { @turn(heading, seconds) }
}

pub fn Caretaker.turn(edit self, toward: Vec2, seconds: F32) {
  angle = @facing.cross(toward).atan2(@facing.dot(toward))
  @facing = @facing.rotate(shading.direction(angle * saturate(seconds * 8))).normalize_or_zero()
}

pub fn Caretaker.brake(edit self, seconds: F32) {
  @velocity = @velocity * (1 - saturate(seconds * 7))
}

// Moves on at the same velocity, unless the hull or a shut hatch is in the way.
pub fn Caretaker.coast(edit self, edit station: Station, seconds: F32) {
  claim station.air.has_only_worked_hatches_since(old station.air)
  claim @room == old @room or station.has_open_way(old @room, @room)
  claim if (old self).is_in_its_room(station.deck) { @is_in_its_room(station.deck) }

  // This comes before the move, so that a hatch that's passed is still open when the tick ends.
  if @left_open is some(hatch) and (station.deck.hatch_center(hatch) - @at).length() > 3.2 {
    @shut_behind(edit station)
  }

  module = copy station.deck.plan.modules[@room]
  next = module.kept_inside(@at + @velocity * seconds, girth)
  room = station.deck.room_at(next) else return
  if room != @room {
    hatch = station.deck.hatch_between(@room, room) else return
    if not station.air.hatches[hatch].is_open { return }
  }

  (@at, @room) = (next, room)
}

pub fn Caretaker.shut_behind(edit self, edit station: Station) {
  if @left_open.take() is some(hatch) { station.air.shut(hatch) }
}
