// The trees, wires, lamps and landmarks of one street, as she sees them from below.
import browser
import ../rules/scenery { Prop }
import ../rules/town { Lamps, Sight }
import ./drive { Pose, place_of }
import ./lens { Spot, project, project_line, scale_at, seen_from }
import ./map { crayon_for }
import ./drawing { Pen, disc, fill, glow, stroke }
import ./point { Point, closed, middle_of, subdivided }
import ./shapes { Crayon, Part, shape_of, wire_anchors }
import ./sheet { direction_of }

// In meters, above her eyes.
table height_of(sight: Sight) -> F64 {
  :oaks    => 14.0
  :pines   => 17.0
  :poplars => 21.0
  :wires   => 11.0
  :home    => 15.0
  else     => 30.0
}

const lamp_height = 7.5

// The farthest things are drawn first.
pub fn draw_street(pen: Pen, pose: Pose, props: [Prop], seconds: F64) {
  for prop in props.sorted_by(
    it => (-it.aside, -(place_of(it) - pose.at).length().to_int_clamped())
  ) {
    match prop.thing {
      :sight(sight) => draw_sight(pen, Cutout(pose, prop, sight), shape_of(sight, seconds: seconds))
      :lamp(lamps) => draw_lamp(pen, pose, prop, lamps)
    }
  }

  poles = props.filter(it => it.thing == :sight(:wires))
  for i in 1..poles.size {
    if poles[i].lane == poles[i - 1].lane {
      draw_wires(pen, Cutout(pose, poles[i - 1], :wires), Cutout(pose, poles[i], :wires))
    }
  }
}

// A sight is a flat shape that stands at `foot`. `across` and `up` are one unit of that shape.
data Cutout { foot: Spot, across: Spot, up: Spot }

// Most turn to face her, but a pole's arms have to stay square to its wires.
fn Cutout.new(pose: Pose, prop: Prop, sight: Sight) -> Cutout {
  offset = place_of(prop) - pose.at
  facing = if sight == :wires { direction_of(prop.lane.heading) } else { offset / offset.length() }

  // No two trees in a row are quite the same height.
  growth = if sight == :wires { 1.0 } else { 1.0 + 0.09 * F64(prop.along - 35).sin() }
  unit = height_of(sight) * growth / 100.0
  Cutout {
    foot: seen_from(pose, offset, 0),
    across: seen_from(pose, facing.to_right() * unit, 0),
    up: Spot(0, 0, unit),
  }
}

fn Cutout.spot(self, point: Point) -> Spot { @foot + @across * point.x + @up * point.y }

fn draw_sight(pen: Pen, cutout: Cutout, parts: [Part]) {
  for part in parts {
    edge = if part.style == :line { part.outline } else { closed(part.outline) }
    outline = subdivided(edge, 8.0).map(point => project(cutout.spot(point)))
    middle = cutout.spot(middle_of(part.outline))
    unit = scale_at(middle) * cutout.up.up
    match part.style {
      :line => stroke(pen, part.crayon.at_night, 1.5 * unit, outline)
      :solid => {
        fill(pen, part.crayon.at_night, outline)
        light_from_below(pen, cutout, part.crayon)
      }
      :lit | :beacon => {
        glow(pen, part.crayon.color, project(middle), 28.0 * unit, 0.6)
        fill(pen, if part.style == :lit { part.crayon.at_night } else { "#ff6a5c" }, outline)
      }
    }
  }
}

// The streetlights bring a little color back to the shape that has just been filled.
fn light_from_below(pen: Pen, cutout: Cutout, crayon: Crayon) {
  (foot, top) = (project(cutout.foot), project(cutout.spot(Point(0, 100))))
  light = pen.create_linear_gradient(foot.x, foot.y, top.x, top.y)
  light.add_color_stop(0.15, "{crayon.color}78")
  light.add_color_stop(1, "{crayon.color}00")
  pen.fill_style = light
  pen.fill()
  pen.stroke_style = "#07081480"
  pen.line_width = 1.2
  pen.stroke()
}

fn draw_wires(pen: Pen, from: Cutout, to: Cutout) {
  for anchor in wire_anchors {
    (start, end) = (from.spot(anchor), to.spot(anchor))
    wire = List.filled_by(21, i => {
      share = F64(i) / 20.0
      project(start + (end - start) * share - Spot(0, 0, 5.0 * share * (1.0 - share)))
    })

    stroke(pen, "#090a16", 1.5, wire)
  }
}

// The lamp hangs out over the road, from the top of its post.
pub fn bulb_of(pose: Pose, prop: Prop) -> Spot {
  seen_from(pose, place_of(Prop { ..prop, aside: prop.aside - 2 }) - pose.at, lamp_height)
}

fn draw_lamp(pen: Pen, pose: Pose, prop: Prop, lamps: Lamps) {
  foot = seen_from(pose, place_of(prop) - pose.at, 0)
  bulb = bulb_of(pose, prop)
  bend = foot + Spot(0, 0, lamp_height - 0.9)
  post = [foot, bend, bend + (bulb - bend) * 0.35 + Spot(0, 0, 0.45), bulb]
  (center, meter) = (project(bulb), scale_at(bulb))
  stroke(pen, "#0c0d1c", 0.16 * meter, project_line(post, 6))
  glow(pen, crayon_for(lamps).at_night, center, 20.0 + 4.2 * meter, 1.0)
  disc(pen, crayon_for(lamps).at_night, center, 0.42 * meter)
  disc(pen, "#ffffffd0", center, 0.24 * meter)
}
