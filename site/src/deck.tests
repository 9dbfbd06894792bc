import random

fn deck_for(seed: u32) -> Deck {
  var rng = random.new(seed)
  Deck(Plan.generate(edit rng))
}

test "every tile of the floor can be reached from the hub" (seed: u32) {
  deck = deck_for(seed)
  var reached = Set.of([deck.pump_tile(0)]), frontier: List<Tile> = [deck.pump_tile(0)]
  while frontier.pop() is some(tile) {
    for side in Side.all {
      next = tile.toward(side)
      if deck.place(next) is not none and not reached.has(next) {
        reached.add(next)
        frontier.push(next)
      }
    }
  }

  expect reached.size == deck.floors.sum(floor => floor.size)
}

test "any two tiles that touch have just one gap between them, in a room or in a hatch" (
  seed: u32,
) {
  deck = deck_for(seed)
  var touching = List<(Int, Int)>(), joined = List<(Int, Int)>()
  for room, floor in deck.floors {
    for tile in floor {
      for side in [Side.east, Side.south] {
        if deck.place(tile.toward(side)) is not none {
          touching.push(pair(tile, tile.toward(side)))
        }
      }
    }

    for gap in deck.gaps(room) { joined.push(pair(floor[gap.from], floor[gap.to])) }
  }

  for hatch in deck.plan.links.map(link => deck.hatch(link, true)) {
    for gap in hatch.gaps {
      joined.push(pair(deck.floors[hatch.near][gap.from], deck.floors[hatch.far][gap.to]))
    }
  }

  expect joined.sorted() == touching.sorted()
}

fn pair(one: Tile, other: Tile) -> (Int, Int) {
  (min(index_of(one), index_of(other)), max(index_of(one), index_of(other)))
}

test "a station has nine different rooms, and another seed gives another station" (seed: u16) {
  modules = deck_for(seed).plan.modules
  expect Set.of(modules.map(module => module.kind)).size == 9
  expect modules == deck_for(seed).plan.modules and modules != deck_for(u32(seed) + 1).plan.modules
}
