// A swimmer, drawn upright at the origin. The one drawing serves for a bud, an ephyra, a medusa and
// a blob, so that each can melt into the next.
import browser
import math { pi, tau }
import ./brush { Pen, dot, ease, glow, hsl, mix, oval, scatter, stroke }
import ../life/genes { Genes }

pub data Pose {
  // From 0 for a bud that has just let go to 1 for an adult.
  maturity: F64 = 1.0,
  // From 0 for an open bell to 1 for one that's squeezed tight.
  squeeze: F64 = 0.0,
  // From 0 for a medusa to 1 for a blob.
  collapse: F64 = 0.0,
}

data Bell { half_width: F64, rim_half_width: F64, top: F64, rim: F64 }

pub fn paint(pen: Pen, genes: Genes, pose: Pose, time: F64) {
  hue = F64(genes.hue)
  size = mix(0.42, 1.0, pose.maturity)
  bell = bell_of(pose)

  pen.save()
  pen.scale(size, size)
  glow(pen, 0.0, -6.0, mix(92.0, 56.0, pose.collapse), hue, 0.24 + 0.1 * pose.squeeze)
  length = mix(26.0, 82.0, pose.maturity) * (1.0 - ease(pose.collapse * 1.5))
  if length > 1.0 { tentacles(pen, genes, bell, length, pose.squeeze, time) }
  dome(pen, bell, hue, pose.collapse)
  stomach(pen, bell, pose.collapse)
  pen.restore()
}

fn bell_of(pose: Pose) -> Bell {
  Bell {
    half_width: mix(30.0 - 6.0 * pose.squeeze, 17.0, pose.collapse),
    rim_half_width: mix(27.0 - 11.0 * pose.squeeze, 14.0, pose.collapse),
    top: mix(-31.0 - 3.0 * pose.squeeze, -19.0, pose.collapse),
    rim: mix(15.0 + 4.0 * pose.squeeze, -2.0, pose.collapse),
  }
}

// Traces the bell over its top from left to right, or one of its canals if `spread` is under 1.
fn Bell.trace(self, pen: Pen, spread: F64) {
  (side, edge) = (@half_width * spread, @rim_half_width * spread)
  waist = mix(@rim, @top, 0.4)
  pen.begin_path()
  pen.move_to(-edge, @rim)
  pen.bezier_curve_to(-side * 1.15, waist, -side * 0.85, @top, 0, @top)
  pen.bezier_curve_to(side * 0.85, @top, side * 1.15, waist, edge, @rim)
}

fn dome(pen: Pen, bell: Bell, hue: F64, collapse: F64) {
  jelly =
    pen.create_radial_gradient(0, bell.rim * 0.3, 2, 0, bell.rim * 0.3, bell.rim * 0.3 - bell.top)
  jelly.add_color_stop(0, hsl(hue, 90, 60, alpha: 0.05 + 0.4 * collapse))
  jelly.add_color_stop(0.65, hsl(hue, 90, 70, alpha: 0.16 + 0.4 * collapse))
  jelly.add_color_stop(1, hsl(hue, 90, 85, alpha: 0.5 + 0.2 * collapse))
  bell.trace(pen, 1.0)
  pen.ellipse(0, bell.rim, bell.rim_half_width, 5, 0, 0, pi)
  pen.fill_style = jelly
  pen.fill()
  stroke(pen, hsl(hue, 95, 88, alpha: 0.8), 1.2)

  faint = hsl(hue, 90, 88, alpha: 0.3 * (1.0 - collapse))
  bell.trace(pen, 0.55)
  stroke(pen, faint, 0.8)
  pen.begin_path()
  pen.ellipse(0, bell.rim, bell.rim_half_width, 5, 0, pi, tau)
  stroke(pen, faint, 1.0)
  pen.fill_style = "rgb(255 255 255 / 0.45)"
  oval(pen, -bell.half_width * 0.45, bell.top * 0.72, bell.half_width * 0.22, 1.8, turn: -0.7)
}

// Turritopsis is known by its bright red stomach.
fn stomach(pen: Pen, bell: Bell, collapse: F64) {
  y = mix(bell.rim, bell.top, 0.5)
  size = mix(1.0, 0.5, collapse)
  glow(pen, 0.0, y, 22.0 * size, 355.0, 0.55)
  pen.fill_style = "#f0485c"
  oval(pen, -3.6 * size, y, 4.4 * size, 9.0 * size, turn: 0.16)
  oval(pen, 3.6 * size, y, 4.4 * size, 9.0 * size, turn: -0.16)
  pen.fill_style = "#ff9478"
  oval(pen, 0.0, y + size, 3.0 * size, 10.5 * size)
}

fn tentacles(pen: Pen, genes: Genes, bell: Bell, length: F64, squeeze: F64, time: F64) {
  pen.fill_style = hsl(F64(genes.hue), 100, 92, alpha: 0.9)
  for index in 0..genes.tentacles {
    angle = tau * (F64(index) + 0.3) / F64(genes.tentacles)
    (root_x, root_y) = (angle.cos() * bell.rim_half_width, bell.rim + angle.sin() * 5.0)
    reach = length * (0.65 + 0.35 * scatter(index, 1))
    pen.begin_path()
    for step in 0..=10 {
      along = F64(step) / 10.0
      flare = angle.cos() * (0.62 - 0.42 * squeeze) * along * (1.3 - 0.5 * along)
      ripple = 0.09 * along * (along * 7.0 - time / 6.0 + F64(index) * 1.7).sin()
      pen.line_to(root_x + reach * (flare + ripple), root_y + reach * along)
    }

    stroke(pen, hsl(F64(genes.hue), 85, 86, alpha: 0.4), 0.8)
    dot(pen, root_x, root_y, 1.2)
  }
}
