// A game moves in whole ticks, however often the page is drawn.
pub const ticks_a_second = 60
pub const tick_seconds: F32 = 1.0 / F32(ticks_a_second)
const tick_milliseconds = 1000.0 / F64(ticks_a_second)

// A hidden tab gets no frames, and the time that it was hidden for mustn't be played all at once.
const longest_frame_milliseconds = 100.0

// Turns the time between frames into ticks.
pub type Ticker {
  // How long all of its ticks have taken.
  pub readonly seconds: F64 = 0.0,
  // The milliseconds that have passed and haven't yet made a whole tick. Frames usually last a tick
  // or half of one, so from 0 they'd end just where ticks do, and the least jitter would give one
  // frame no tick and the next two. A quarter of a tick keeps them clear of that.
  unspent: F64 = tick_milliseconds / 4.0,
}

pub fn Ticker.new() -> Ticker { Ticker {} }

pub fn Ticker.add_frame(edit self, milliseconds: F64) {
  @unspent += min(milliseconds, longest_frame_milliseconds)
}

// Returns false if no whole tick is due.
pub fn Ticker.take_tick(edit self) -> Bool {
  is_due = @unspent >= tick_milliseconds
  if is_due {
    @seconds += tick_milliseconds / 1000.0
    @unspent -= tick_milliseconds
  }

  is_due
}

test "frames of about a sixtieth of a second get a tick each, and a long one gets six" {
  var ticker = Ticker()
  for (milliseconds, expected) in [(16.0, 1), (17.4, 1), (16.5, 1), (16.8, 1), (5000.0, 6)] {
    ticker.add_frame(milliseconds)
    var ticks = 0
    while ticker.take_tick() { ticks += 1 }
    expect ticks == expected
  }

  expect ticker.seconds.is_near(10.0 / 60.0, 1e-9)
}
