// Her eyes opening and closing, as an almond that grows to fill the picture.
import browser
import ../rules/night { Night, leg_at }
import ./drawing { Pen, stroke_path }

// In milliseconds.
const lingering_time = 600

// Her eyes stay open a little way into the corner, so that even a very late peek shows something.
pub fn are_eyes_open(night: Night) -> Bool {
  claim if night.is_peeking() { result }
  claim if result {
    night.settled_at is none
      and not night.is_asleep()
      and (night.peeked[night.leg()] or night.peeked.get(night.leg() - 1) == true)
  }

  if night.settled_at is not none or night.is_asleep() { return false }
  night.is_peeking() or night.peeked[leg_at(night.ride, night.now - lingering_time)]
}

pub proof fn eyes_give_nothing_away(a: Night, b: Night) {
  require a.seems_like(b)
  claim are_eyes_open(a) == are_eyes_open(b)
}

// `openness` goes from 0 to 1. Whatever is already on the canvas shows outside the lids.
pub fn through_eyelids(pen: Pen, openness: F64, draw: fn()) {
  if openness <= 0.0 { return }
  if openness >= 1.0 { return draw() }

  reach = 1000.0 * openness * openness
  lids = "M -260 310 Q 400 {310.0 - reach} 1060 310 Q 400 {310.0 + reach} -260 310"
  pen.save()
  pen.clip(Path2D(lids), :nonzero)
  draw()
  pen.restore()
  stroke_path(pen, "#0a0714", 26.0 * openness, lids)
}
