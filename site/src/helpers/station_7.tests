// Most tests play station 7 or storm 7, which have the same rooms and hatches. Station 7's breach
// is in the Quarters. Storm 7's first wave marks the Greenhouse and the Cupola, and strikes the
// Cupola.
import ../station { Leak, Station }
import ../storm { Storm }

pub const deck = Station.intact(7).deck

pub const greenhouse = 1
pub const quarters = 2
pub const reactor = 3
pub const stores = 4
pub const cupola = 6
pub const galley = 7
pub const workshop = 8

// Each of these is the last hatch on the way from the Hub to its room.
pub const greenhouse_hatch = 0
pub const quarters_hatch = 1
pub const reactor_hatch = 2
pub const cupola_hatch = 5
pub const workshop_hatch = 7

// Station 7 has one in each of the Quarters, the Galley, the Reactor and the Stores.
pub fn leak_in(room: Size) -> Leak {
  Station(7).leaks.first_where(leak => leak.room == room) else panic("that room has no leak")
}

// The ten holes that storm 7 makes, in order.
pub fn storm_leaks() -> List<Leak> {
  var here = Station.intact(7), storm = Storm(7, here.deck)
  while here.leaks.size < 10 { _ = storm.tick(edit here) }
  here.leaks
}

test "station 7's rooms and hatches have these numbers" {
  rooms = [greenhouse, quarters, reactor, stores, cupola, galley, workshop]
  expect rooms.map(room => deck.plan.modules[room].kind.title)
    == ["Greenhouse", "Quarters", "Reactor", "Stores", "Cupola", "Galley", "Workshop"]
  expect deck.hatch_between(station.hub, greenhouse) == greenhouse_hatch
  expect deck.hatch_between(greenhouse, quarters) == quarters_hatch
  expect deck.hatch_between(station.hub, reactor) == reactor_hatch
  expect deck.hatch_between(station.hub, cupola) == cupola_hatch
  expect deck.hatch_between(reactor, workshop) == workshop_hatch
}
