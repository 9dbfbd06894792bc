// What the player can order, by a touch, a button or a key.
import ./air { Setting }
import ./game { Game }
import ./readings { Gauge }
import ./target { Target }

// All but a touch are buttons, and a second press of one undoes the first.
pub type Order = touch(Target) | seal | pump(Setting) | restore

// `chosen` is the room that Seal and the pump's buttons work on, as the page shows it.
pub fn Order.carry_out(self, edit game: Game, chosen: Gauge) {
  match self {
    :touch(target) => game.act_on(target)
    :seal if chosen.is_shut => game.unseal(chosen.room)
    :seal => game.seal(chosen.room)
    :pump(setting) => {
      is_on = game.station.air.pumps[chosen.room].setting == setting
      game.set_pump(chosen.room, if is_on { :off } else { setting })
    }
    :restore => game.toggle_restore()
  }
}
