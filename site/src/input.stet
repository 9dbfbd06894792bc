// The pointer and the keyboard. Both aim at a place in the station, and touch it.
import shading { Vec2, vec2 }
import extra/gestures { Motion }
import widgets/shortcuts { Command }
import ./camera
import ./pause
import ./plan
import ./session
import ./target
import ./tiles { Side }

var pointers = gestures.Pointers.new()
var listener = shortcuts.Listener()

// The place that's aimed at, and what's there.
pub var aim: Vec2? = none
pub live hovered = if @aim is some(at) { target.under(session.game.station.deck, at) } else { none }

fn touch() {
  if @hovered is some(found) { session.give(:touch(found)) }
}

// ## The pointer
// A press that moves is a pan or a pinch, and one that doesn't is a touch.

fn aim_with(event: PointerEvent) {
  @aim = camera.viewport.to_world(vec2(F32(event.x), F32(event.y)))
}

pub fn press(event: PointerEvent) {
  if event.button == 0 { @pointers.press(event) }
}

pub fn move(event: PointerEvent) {
  if @pointers.move(event) is some(motion) { camera.look(motion) }
  aim_with(event)
}

pub fn lift(event: PointerEvent) {
  aim_with(event)
  if @pointers.lift(event) { touch() }
}

pub fn cancel(event: PointerEvent) { @pointers.cancel(event) }

pub fn leave() { @aim = none }

pub fn turn_wheel(event: PointerEvent) {
  event.prevent_default()
  camera.look(gestures.wheel(event, always_zooms: true))
}

// ## The keyboard

// Three presses go from the whole station to the closest view.
const zoom_step = 1.6

pub type Action =
  | aim(Side)
  | zoom_in
  | zoom_out
  | touch
  | seal
  | pump_out
  | refill
  | restore
  | watch
  | new_station
  | storm
  | help

pub const commands: List<Command<Action>> = [
  Command { id: :aim(:west), label: "Aim left", keys: "left" },
  Command { id: :aim(:east), label: "Aim right", keys: "right" },
  Command { id: :aim(:north), label: "Aim up", keys: "up" },
  Command { id: :aim(:south), label: "Aim down", keys: "down" },
  Command { id: :zoom_in, label: "Zoom in", keys: "plus" },
  Command { id: :zoom_out, label: "Zoom out", keys: "-" },
  Command { id: :touch, label: "Touch what's aimed at", keys: "e" },
  Command { id: :seal, label: "Seal or open the room", keys: "s" },
  Command { id: :pump_out, label: "Pump the room out", keys: "p" },
  Command { id: :refill, label: "Refill the room", keys: "f" },
  Command { id: :restore, label: "Restore the station", keys: "r" },
  Command { id: :watch, label: "Watch, or take over", keys: "w" },
  Command { id: :new_station, label: "Go to a new station", keys: "n" },
  Command { id: :storm, label: "Start a storm", keys: "t" },
  Command { id: :help, label: "Show how to play", keys: "?" },
]

// Some keyboards need Shift for a plus. The help lists the key just once.
const shifted_plus = Command { id: Action.zoom_in, label: "Zoom in", keys: "shift+plus" }

pub fn press_key(event: KeyEvent) {
  action = @listener.press(event, commands + [shifted_plus]) else return

  // A key that's held repeats, and a second press of most of them would undo the first.
  if event.repeat and action is not :aim(_) { return }
  match action {
    :aim(side) => nudge(side)
    :zoom_in => zoom(zoom_step)
    :zoom_out => zoom(1.0 / zoom_step)
    :touch => touch()
    :seal => session.give(:seal)
    :pump_out => session.give(:pump(:emptying))
    :refill => session.give(:pump(:filling))
    :restore => session.give(:restore)
    :watch => session.watch(not session.is_watching)
    :new_station => session.offer_to_leave(:station)
    :storm => session.offer_to_leave(:storm)
    :help => pause.show_help()
  }
}

// The keys begin aiming from the caretaker.
fn keys_aim() -> Vec2 { @aim else session.game.caretaker.at }

fn nudge(side: Side) {
  moved = keys_aim() + camera.viewport.turned(side.direction())
  @aim = moved.max(Vec2.zero()).min(vec2(F32(plan.width), F32(plan.height)))
  camera.look(camera.viewport.pan_to(keys_aim()))
}

fn zoom(scale: F64) {
  pixel = camera.viewport.to_window(keys_aim())
  camera.look(Motion { x: F64(pixel.x), y: F64(pixel.y), scale })
  camera.look(camera.viewport.pan_to(keys_aim()))
}
