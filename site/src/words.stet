// What the page says about a ride.
import ./rules/grid { Turn }
import ./rules/guess { Line }
import ./rules/lesson { Lesson }
import ./rules/level { Level }
import ./rules/night { Night, Outcome, arrival_time, leg_at, night_gives_nothing_away }
import ./rules/stars { Star, is_earned, is_line_right }
import ./rules/town { Bearing, Glimpse, Town }

table car_does(turn: Turn) -> Str {
  :left     => "turns left"
  :straight => "goes straight on"
  :right    => "turns right"
}

table moon_is(bearing: Bearing) -> Str {
  :ahead  => "ahead"
  :right  => "to the right"
  :behind => "behind"
  :left   => "to the left"
}

pub fn describe(glimpse: Glimpse) -> Text {
  street = glimpse.street
  sides = if street.left == street.right and not street.left.is_landmark {
    "{street.left.label} on both sides"
  } else {
    "{street.left.label} on the left, {street.right.label} on the right"
  }

  moon = if glimpse.moon is some(bearing) { ", moon {moon_is(bearing)}" } else { "" }
  "{sides}, {street.lamps.name} lamps{moon}"
}

pub fn forecast(level: Level) -> Text {
  colors = "A street’s color is the color of its lamps."
  if level.has_help() {
    return "{colors} Tonight Teddy helps, with a green arrow wherever the car could be."
  }

  if level.is_cloudy {
    return "{colors} It’s cloudy, so there’s no moon to steer by."
  }

  "{colors} The moon stays in the east, so it tells you which way you’re going."
}

// On a phone the instructions are out of sight, so this warns of a nap too.
pub fn practice_caption(level: Level) -> Str {
  if level.has_nap() {
    return "A practice drive. On the real one you’ll nod off, so peek on the first street, and keep a peek for afterward."
  }

  "A practice drive. See how the sky goes with the red car on the map."
}

// What she notices at this moment of the ride.
pub fn narration(night: Night) -> Text {
  if night.is_on_gravel() { return "Gravel under the wheels. This is the driveway!" }

  if night.is_asleep() { return "You’ve really nodded off, and you’re dreaming." }

  clue = night.clues()[night.leg()]
  if night.is_peeking() and clue.glimpse is some(glimpse) { return "You see {describe(glimpse)}." }
  if night.settled_at is not none { return "Slow breaths. Floppy arms. Don’t smile." }
  if night.leg() == 0 {
    return "You wake up somewhere in town, and keep your eyes shut."
  }

  turn = clue.turn else return "Street {night.leg() + 1}. You wake up, and you’ve missed two turns."
  "Street {night.leg() + 1}. The car {car_does(turn)}."
}

// What this leg's part of her line says about it, or if there's none and she still may, how to draw
// one.
pub fn crayon_note(night: Night, leg: Int) -> Text {
  guesses = night.guesses
  put_away = "Your crayon is put away."
  guess = guesses.for_leg(night.ride, leg) else {
    if not night.can_draw() { return put_away }
    place = if night.peeked[leg] { "where you saw" } else { "that you think is" }
    return "Tap the street {place} number {leg + 1}. Tap it again to turn round."
  }

  (town, clues) = (night.ride.town, night.clues())
  var note = reading_of(town, guess.line(clues), leg)
  has_two_parts = guesses.first is not none and guesses.second is not none
  if has_two_parts and guesses.joining_street(town, clues) is none {
    note += " The parts don’t meet."
  }

  if night.can_draw() { note } else { "{put_away} {note}" }
}

fn reading_of(town: Town, line: Line, leg: Int) -> Text {
  lane = line.lane_on(leg) else panic("a part has every leg on its side of the nap")
  glimpse = town.glimpse(lane) else return "The turns don’t fit. Your line runs off the streets."
  view = "Number {leg + 1}, going {lane.heading.name}, would have {describe(glimpse)}."
  if line.lanes.all(it => town.has(it)) { view } else { "{view} The turns don’t fit." }
}

// This holds whatever she has guessed.
pub proof fn words_give_nothing_away(a: Night, b: Night, leg: Int) {
  require a.seems_like(b) and 0 <= leg <= a.leg()
  claim narration(a) == narration(b)
  claim if a.guesses == b.guesses { crayon_note(a, leg) == crayon_note(b, leg) }

  night_gives_nothing_away(a, b)
}

pub table headline(outcome: Outcome) -> Str {
  :carried    => "Carried all the way to bed"
  :caught     => "Caught by the porch light"
  :giggled    => "You got the giggles"
  :too_late   => "“I saw those eyes move”"
  :wide_awake => "“We’re home. Shoes on!”"
}

pub fn explanation(night: Night, outcome: Outcome) -> Text {
  if outcome == :caught {
    return "You peeked on our own street, and Dad saw your eyes shine."
  }

  settled_at = night.settled_at else return "The car stopped before you had settled down."
  early = (F64(arrival_time(night.ride) - settled_at) / 1000.0).to_fixed(1)
  streets = night.ride.route.size - 1 - leg_at(night.ride, settled_at)
  match outcome {
    :giggled => "You settled down {streets.with_noun("street", "streets")} before ours, and couldn’t keep it up."
    :too_late => "You settled down in the driveway, too late to look asleep."
    else => "You settled down {early} seconds before the car stopped."
  }
}

pub fn star_label(star: Star, night: Night) -> Str {
  match star {
    :carried => "Carried inside"
    // The map shows two lines then.
    :crayon if is_earned(star, night) and not is_line_right(night) =>
      "Your crayon line fit every clue"
    :crayon => "Your crayon line was right"
    :thrifty => "Carried, with a peek to spare"
  }
}

pub fn recollection(lesson: Lesson) -> Text {
  if lesson.doze == :slept { return "You slept past {describe(lesson.glimpse)}." }
  "You {if lesson.did_peek { "saw" } else { "missed" }} {describe(lesson.glimpse)}."
}

fn places(count: Int) -> Text { count.with_noun("place", "places") }

pub fn tally(lesson: Lesson) -> Text {
  after = places(lesson.kept().size)
  if lesson.did_peek { "{lesson.before.size} → {after}" } else { after }
}

pub fn legend(lesson: Lesson, night: Night) -> Text {
  var parts: List<Text> = ["Green arrows still fit"]
  if lesson.did_peek { parts.push("crosses are ruled out") }
  if lesson.offers_peek() { parts.push("rings are what a peek would have left") }
  if night.settled_at is not none { parts.push("Z is where you settled down") }
  last = parts.size - 1
  if last > 0 { parts[last] = "and {parts[last]}" }
  "{parts.join(", ")}."
}

// What this leg's glimpse told her, or could have.
pub fn moral(lesson: Lesson, leg: Int) -> Text {
  (before, after) = (lesson.before.size, lesson.with_peek.size)
  if lesson.is_our_street() {
    verdict = if lesson.did_peek {
      "your peek gave you away"
    } else {
      "you were right to keep your eyes shut"
    }

    return "After this corner, {places(before)} fit. This is our street, so {verdict}."
  }

  if lesson.doze == :slept {
    return "You slept through this street. With its corner missed, {places(before)} fit."
  }

  if before == 1 {
    need = if lesson.did_peek {
      "You could have saved this peek."
    } else {
      "There was no need to peek."
    }

    return "By now only one place fit, the real one. {need}"
  }

  doubt = match lesson.doze {
    :woke(true) =>
      "The nap left {places(before)}. You woke with no peek left, and should have kept one."
    :woke(false) => "The nap left {places(before)}."
    else => "{if leg == 0 { "When you woke" } else { "After this corner" }}, {places(before)} fit."
  }

  peek = if lesson.did_peek { "Your peek" } else { "A peek would have" }
  if after == before {
    return "{doubt} {peek} ruled out none, since they all look alike."
  }

  "{doubt} {peek} ruled out {before - after}, leaving {if after == 1 { "only the real one" } else { "{after}" }}."
}
