// Her eyes opening and closing, as an almond that grows to fill the picture.
import browser
import ./drawing { Pen, stroke_path }

// `openness` goes from 0 to 1. Whatever is already on the canvas shows outside the lids.
pub fn through_eyelids(pen: Pen, openness: F64, draw: fn()) {
  if openness <= 0.0 { return }
  if openness >= 1.0 { return draw() }

  reach = 1000.0 * openness * openness
  lids = "M -260 310 Q 400 {310.0 - reach} 1060 310 Q 400 {310.0 + reach} -260 310"
  pen.save()
  pen.clip(Path2D(lids), :nonzero)
  draw()
  pen.restore()
  stroke_path(pen, "#0a0714", 26.0 * openness, lids)
}
