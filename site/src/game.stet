// The ride that's being played.
import router
import storage
import ./frames { Ticker }
import ./rules/grid { Heading, Lane }
import ./rules/guess { nudged, tapped }
import ./rules/level { Level }
import ./rules/night { Night, arrival_time }
import ./rules/planner { plan_practice, plan_ride }
import ./rules/ride { Ride }
import ./rules/stars { Chart, Star, is_earned }

pub type Phase = waiting | riding | paused | home | replaying

const seed_count = 1_000_000

pub live chart = storage.slot("nearly-home-stars", Chart {})

// An address such as ?night=3&town=42 asks for one particular ride.
pub var level = Level.numbered(number_in_address("night") else 0) else @chart.value.next_level()
pub var seed = number_in_address("town") else Random.below(seed_count)
pub var night = Night(plan_ride(@level, @seed))
pub var practice = plan_practice(@night.ride.town, @seed)
pub var phase = Phase.waiting

// The leg that a tap on the map is about. Each peek chooses its own, and so does waking from a nap
// or pressing a card. Until then it's the one that her line was drawn for, or with no line, the
// last that she has been awake on.
var chosen_leg: Int? = none

// Milliseconds since the ride was dealt, or since it ended.
pub var idle_time = 0

pub live is_under_way = @phase is :riding | :paused
pub live clues = @night.clues()
pub live leg_to_place = @chosen_leg else @night.guesses.first?.leg else @night.last_leg_awake()

// Her guess for the part of her line that has that leg.
pub live guess = @night.guesses.for_leg(@night.ride, @leg_to_place)
pub live stars = Star.all.filter(star => is_earned(star, @night))

// The practice drive goes round and round, unless the player has asked for less motion.
pub fn practice_time(drive: Ride) -> Int {
  if Window.matches_media("(prefers-reduced-motion: reduce)") { return 4000 }
  @idle_time % arrival_time(drive)
}

fn number_in_address(name: Str) -> Int? { (try router.query(name)).to_int() }

pub fn deal(level: Level) {
  // A link was for the ride that she's leaving, so a reload mustn't find it.
  if router.query("night") is not none or router.query("town") is not none { router.replace("?") }

  @level = level
  @seed = Random.below(seed_count)
  @night = Night(plan_ride(level, @seed))
  @practice = plan_practice(@night.ride.town, @seed)
  @phase = :waiting
  @chosen_leg = none
  @idle_time = 0
}

pub fn start() {
  if @phase == :waiting { @phase = :riding }
}

pub fn toggle_pause() {
  if @is_under_way {
    @phase = if @phase == :paused { :riding } else { :paused }
  }
}

// A peek, settling down or a skip also ends a pause, since they all take time.
pub fn peek() {
  if not @is_under_way or not @night.can_peek() { return }
  @night.peek()
  @chosen_leg = @night.leg()
  @phase = :riding
}

pub fn settle() {
  if not @is_under_way or not @night.can_settle() { return }
  @night.settle()
  @phase = :riding
}

pub fn skip() {
  if not @is_under_way or not @night.can_skip() { return }
  @phase = :riding
  pass_time(@night.time_to_skip())
}

pub fn begin_replay() {
  if @phase == :home { @phase = :replaying }
}

pub fn choose_leg(leg: Int) {
  if @night.can_place(leg) { @chosen_leg = leg }
}

pub fn place_guess(lane: Lane) {
  if @is_under_way {
    @night.draw(@leg_to_place, tapped(@guess, @clues, @leg_to_place, lane).lane)
  }
}

// With no street to move from, the crayon starts at any.
pub fn nudge_guess(heading: Heading) {
  town = @night.ride.town
  lane = match @night.drawn_lane(@leg_to_place) {
    some(drawn) if town.has(drawn) => nudged(town, drawn, heading)
    else => town.streets.keys()[0]
  }

  @night.draw(@leg_to_place, lane)
}

pub fn rub_out() { @night.draw(@leg_to_place, none) }

fn pass_time(time: u32) {
  match @phase {
    :waiting | :home => @idle_time += time
    :paused | :replaying => return
    :riding => {
      was_asleep = @night.is_asleep()
      @night.advance(time)
      if was_asleep and @night.has_woken() { @chosen_leg = @night.leg() }
      if @night.is_over() { arrive() }
    }
  }
}

fn arrive() {
  (played, count) = (@level, @stars.size)
  @chart.change(it => it.record(played, count))
  @phase = :home
  @idle_time = 0
}

task keep_time {
  var ticker = Ticker()
  loop { pass_time(await ticker.tick()) }
}

task pause_when_away {
  loop {
    await Window.wait_for(["blur", "visibilitychange"])
    if @phase == :riding { @phase = :paused }
  }
}
