// Measures the time between frames.
pub type Ticker { last_frame: Int? = none }

pub fn Ticker.new() -> Ticker { Ticker {} }

// Waits for a frame, and returns the milliseconds since the one before. If the page has stalled,
// that's cut short, so that the car doesn't leap ahead.
pub fn Ticker.tick(edit self) -> u32 {
  now = (await Window.next_frame()).to_int_clamped()
  gap = now - (@last_frame else now)
  @last_frame = now
  u32(gap.clamp(0, 500))
}
