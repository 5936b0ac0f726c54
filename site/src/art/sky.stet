// The night sky, which wheels round as the car turns.
import browser
import math { tau }
import random
import ../rules/town { moon_heading }
import ./drive { Pose }
import ./lens { Spot, project, seen_from }
import ./drawing { Pen, disc, glow, height, width }
import ./point { Point }
import ./sheet { direction_of }

// Something so far away that only its direction matters. `size` goes from 0 to 1.
data Speck { offset: Point, up: F64, size: F64 }

fn scatter(count: Int, seed: Int) -> List<Speck> {
  var rng = random.new(seed), specks = List<Speck>()
  for _ in 0..count {
    up = 0.1 + 0.9 * rng.float()
    offset = Point.at_angle(tau * rng.float()) * (1.0 - up * up).sqrt()
    specks.push(Speck { offset, up, size: rng.float() })
  }

  specks
}

const stars = scatter(260, 1)
const clouds = scatter(36, 2)

pub fn draw_sky(pen: Pen, pose: Pose, is_cloudy: Bool, seconds: F64) {
  top = project(Spot(0, 0, 1))
  shade = pen.create_radial_gradient(top.x, top.y, 0, top.x, top.y, 470)
  shade.add_color_stop(0, if is_cloudy { "#33375c" } else { "#1c2a63" })
  shade.add_color_stop(0.6, if is_cloudy { "#4b4a73" } else { "#34468c" })
  shade.add_color_stop(1, if is_cloudy { "#86677f" } else { "#7c6aa6" })
  pen.fill_style = shade
  pen.fill_rect(0, 0, width, height)
  if is_cloudy { return draw_clouds(pen, pose) }
  draw_stars(pen, pose, seconds)
  draw_moon(pen, moon_in_picture(pose))
}

fn draw_stars(pen: Pen, pose: Pose, seconds: F64) {
  pen.save()
  for i, star in stars {
    pen.global_alpha = star.up.sqrt() * (0.7 + 0.3 * (seconds * 2.0 + F64(i)).sin())
    disc(
      pen,
      "#e9eeff",
      project(seen_from(pose, star.offset, star.up)),
      0.5 + 1.2 * star.size.powi(4),
    )
  }

  pen.restore()
}

// Each cloud is a row of puffs, which lies along the horizon.
fn draw_clouds(pen: Pen, pose: Pose) {
  pen.fill_style = "#b9b0d41a"
  for cloud in clouds {
    pen.begin_path()
    for puff in -2..=2 {
      offset = cloud.offset + cloud.offset.to_right() * (0.13 * F64(puff))
      center = project(seen_from(pose, offset, cloud.up + 0.03 * F64(puff * 2).cos()))
      radius = (26.0 + 26.0 * cloud.size) * (1.0 - 0.2 * F64(puff.abs()))
      pen.move_to(center.x + radius, center.y)
      pen.arc(center.x, center.y, radius, 0, tau)
    }

    pen.fill()
  }
}

// The moon is high enough to stay in the sunroof, whichever way the car is going.
pub fn moon_in_picture(pose: Pose) -> Point {
  project(seen_from(pose, direction_of(moon_heading) * 0.4, 1.0))
}

fn draw_moon(pen: Pen, center: Point) {
  glow(pen, "#dfe6ff", center, 90, 0.5)
  pen.fill_style = "#fffbe6"
  pen.begin_path()
  pen.arc(center.x, center.y, 17, -1.35, 2.15)
  pen.quadratic_curve_to(center.x + 14.0, center.y + 6.0, center.x + 3.7, center.y - 16.6)
  pen.fill()
}
