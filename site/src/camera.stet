// How the player has zoomed and panned, in the window as it is now.
import shading { Vec2 }
import extra/gestures { Motion }
import ./viewport { Bars, Viewport }

pub var viewport = Viewport {}

pub fn look(motion: Motion) { @viewport.follow(motion) }

pub fn show_whole_station() {
  @viewport = Viewport { window: @viewport.window, bars: @viewport.bars }
}

// A window of a new size shows the whole station again.
pub fn resize(window: Vec2, bars: Bars) {
  if (@viewport.window, @viewport.bars) != (window, bars) { @viewport = Viewport { window, bars } }
}
