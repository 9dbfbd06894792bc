// Restore, which refills the rooms that are low, and then opens the hatches. `Game` and `Game.tick`
// have more claims about it.
part of game

// Restore refills a room that's more than this far below the hub.
const restore_tolerance = 5 * kilopascal

pub fn Game.toggle_restore(edit self) {
  // A second press calls it off, and does nothing else.
  claim if old @is_restoring { identical(self, Game { ..old self, is_restoring: false }) }

  // A first press sets every pump, and opens up at once if no room needs air.
  claim if not old @is_restoring {
    every k, pump in @station.air.pumps {
      pump.setting == if (old self).is_over_5_kpa_below_the_hub(k) { :filling } else { :off }
    }
  }

  claim if not old @is_restoring {
    if @has_a_pump(:filling) {
      @is_restoring
        and @station.air.hatches == old @station.air.hatches
        and @has_left_the_hatches_since(old self)
    } else {
      not @is_restoring and @has_opened_up_since(old self)
    }
  }

  if @is_restoring {
    @call_off_restore()
    return
  }

  for room in 0..@station.air.pumps.size {
    @set_pump(room, if is_low(@station.air, room) { :filling } else { :off })
  }

  @is_restoring = true
  @open_up_if_refilled()
}

// Its pumps carry on as ordinary refills.
pub fn Game.call_off_restore(edit self) {
  claim identical(self, Game { ..old self, is_restoring: false })

  @is_restoring = false
}

fn is_low(air: Air, room: Size) -> Bool {
  air.rooms[station.hub].pressure() - air.rooms[room].pressure() > restore_tolerance
}

// Once Restore has no refill running, this ends it, and opens every hatch for good. A hatch refuses
// Restore as it would anyone, and those that do are reported together.
fn Game.open_up_if_refilled(edit self) {
  claim if old (@is_restoring and not @has_a_pump(:filling)) {
    not @is_restoring and @has_opened_up_since(old self) and @caretaker.left_open is none
  } else {
    identical(self, old self)
  }

  claim @station.air.has_only_worked_hatches_since(old @station.air)
  claim every k, hatch in old @station.air.hatches {
    @station.air.hatches[k].is_open or not hatch.is_open
  }

  if not @is_restoring or @station.air.pumps.any(pump => pump.setting == :filling) { return }
  (@is_restoring, @caretaker.left_open) = (false, none)
  @events.push(:restored)
  for hatch in 0..@station.air.hatches.size {
    invariant every k in 0..hatch {
      @station.air.hatches[k].is_open
        or not air.is_balanced(@station.air.hatches[k], @station.air.rooms)
    }

    _ = @station.air.open(hatch)
  }

  @report_shut(List.filled_by(@station.air.hatches.size, k => Size(k)))
}

// ## The terms of Restore's claims

// Whether each hatch is to stay open, but for those that were shut and refuse.
spec fn Game.has_opened_up_since(self, before: Game) -> Bool {
  every k, hatch in @station.air.hatches {
    @is_to_stay_open(k)
      or not (before.is_to_stay_open(k)
        or hatch.is_open
        or air.is_balanced(hatch, @station.air.rooms))
  }
}

spec fn Game.has_a_pump(self, setting: Setting) -> Bool {
  any pump in @station.air.pumps { pump.setting == setting }
}

spec fn Game.is_over_5_kpa_below_the_hub(self, room: Size) -> Bool {
  @station.air.rooms[room].pressure() + 5 * kilopascal < @station.air.rooms[0].pressure()
}

// Whether just those refills go on whose rooms are still low, and that still have air to draw on
// and space for it.
spec fn Game.has_stopped_refills_since(self, before: Game) -> Bool {
  every k, pump in before.station.air.pumps {
    (@station.air.pumps[k].setting == :filling)
      == (pump.setting == :filling and @needs_refilling(k))
  }
}

spec fn Game.needs_refilling(self, room: Size) -> Bool {
  @is_over_5_kpa_below_the_hub(room)
    and @station.air.tanks > 0
    and @station.air.rooms[room].pressure() <= 100 * kilopascal - pump_tolerance
}
