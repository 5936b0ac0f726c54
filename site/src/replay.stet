// The ride again, with her eyes open all the way.
import ./frames { Ticker }
import ./game
import ./rules/lesson { Lesson, lessons_of }
import ./rules/night { arrival_time, leg_at, leg_time }

pub var lessons = List<Lesson>()
pub var time = 0
pub var is_playing = false

pub live length = arrival_time(game.night.ride)
pub live leg = leg_at(game.night.ride, @time)

pub fn open() {
  @lessons = lessons_of(game.night)
  @time = 0
  @is_playing = not Window.matches_media("(prefers-reduced-motion: reduce)")
  game.begin_replay()
}

pub fn toggle() {
  if @time == @length { @time = 0 }
  @is_playing = not @is_playing
}

pub fn seek(time: Int) {
  @time = time.clamp(0, @length)
  @is_playing = false
}

// Halfway through a leg, the corner is over and any landmark is in full view.
pub fn show_leg(leg: Int) { seek(leg * leg_time + leg_time / 2) }

task play {
  run while @is_playing and game.phase == :replaying

  var ticker = Ticker()
  while @time < @length {
    // It runs half as fast again as the ride did.
    gap = await ticker.tick()
    @time = min(@time + gap * 3 / 2, @length)
  }

  @is_playing = false
}
