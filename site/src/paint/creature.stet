// An animal at any stage of its life, in its place in the tank.
import browser
import math { tau }
import ./brush { Pen, dot, ease, glow, hsl, mix, oval, scatter, stroke }
import ./polyp
import ./scenery { tide_hue }
import ./swimmer { Pose }
import ../life/animal { Animal, ephyra_ticks, shrinking_ticks }
import ../tank/body { Body, pulse }
import ../tank/space

const sprouting_ticks = 30.0
const fading_ticks = 70.0
const gold = 44.0

pub fn paint(pen: Pen, animal: Animal, body: Body, time: F64) {
  // For the living this is part of a tick, and for the others it's the time since they died or
  // left.
  lead = time - F64(animal.last_tick())
  if lead >= fading_ticks { return }

  pen.save()
  if animal.is_alive() {
    pen.translate(
      body.position.x + body.velocity.x * lead,
      body.position.y + body.velocity.y * lead,
    )
    pen.rotate(body.lean)
    pen.global_alpha = 0.55 + 0.45 * ease(F64(animal.reserves) / 2500.0)
    figure(pen, animal, lead)
  } else if animal.is_at_sea {
    swim_away(pen, body, lead / fading_ticks)
    figure(pen, animal, lead)
  } else {
    pen.translate(body.position.x, body.position.y)
    pen.rotate(body.lean)
    pen.global_alpha = 0.55 * (1.0 - lead / fading_ticks)
    figure(pen, animal, 0.0)
  }

  pen.restore()
}

// It rides up and along the open surface, and dwindles into the distance. It heads for the farther
// side, so that it stays in sight.
fn swim_away(pen: Pen, body: Body, progress: F64) {
  side = if body.position.x < space.width / 2.0 { 1.0 } else { -1.0 }
  size = 1.0 - 0.65 * progress
  pen.translate(body.position.x + 220.0 * side * ease(progress), body.position.y - 60.0 * progress)
  pen.rotate(mix(body.lean, 1.1 * side, ease(3.0 * progress)))
  pen.scale(size, size)
  pen.global_alpha = ease(4.0 * (1.0 - progress))
  glow(pen, 0.0, 0.0, 110.0, tide_hue, 0.5)
}

fn figure(pen: Pen, animal: Animal, lead: F64) {
  age = F64(animal.age) + lead
  stage_age = F64(animal.stage_age) + lead
  genes = animal.genes
  match animal.stage {
    :larva => larva(pen, F64(genes.hue), age)
    :polyp => {
      if animal.returns() > 0 { rebirth(pen, animal, stage_age) }
      polyp.paint(pen, animal, 0.2 + 0.8 * ease(stage_age / sprouting_ticks), age)
    }
    :ephyra => {
      maturity = ease(stage_age / F64(ephyra_ticks))
      swimmer.paint(pen, genes, Pose { maturity, squeeze: pulse(age) }, age)
    }
    :medusa => swimmer.paint(pen, genes, Pose { squeeze: pulse(age) }, age)
    :shrinking => {
      collapse = ease(stage_age / F64(shrinking_ticks))
      rewinding_sparks(pen, ease(stage_age / 15.0), age)
      swimmer.paint(pen, genes, Pose { squeeze: pulse(age) * (1.0 - collapse), collapse }, age)
    }
    :blob => {
      rewinding_sparks(pen, 1.0, age)
      swimmer.paint(pen, genes, Pose { collapse: 1.0 }, age)
    }
  }
}

fn larva(pen: Pen, hue: F64, time: F64) {
  pen.rotate(1.0 + 0.3 * (time / 5.0).sin())
  glow(pen, 0.0, 0.0, 50.0, hue, 0.4)
  pen.fill_style = hsl(hue, 85, 84, alpha: 0.85)
  oval(pen, 0.0, 0.0, 12.0, 6.0)
  for hair in 0..18 {
    angle = tau * F64(hair) / 18.0 + 0.1 * (time + F64(hair)).sin()
    dot(pen, 15.0 * angle.cos(), 9.0 * angle.sin(), 0.7)
  }

  pen.fill_style = "#f5636b"
  oval(pen, 1.0, 0.0, 6.0, 2.4)
}

// These spiral inward and against the clock, as time seems to for the animal.
fn rewinding_sparks(pen: Pen, brightness: F64, time: F64) {
  glow(pen, 0.0, -8.0, 80.0, gold, 0.3 * brightness)
  for index in 0..16 {
    progress = (time / 45.0 + scatter(index, 1)).floor_mod(1.0)
    angle = tau * scatter(index, 2) - 4.0 * progress
    pen.begin_path()
    pen.arc(0, -8, 68.0 - 50.0 * progress, angle, angle + 0.5)
    stroke(pen, hsl(gold, 100, 78, alpha: brightness * 3.2 * progress * (1.0 - progress)), 1.3)
  }
}

// The blob fades in a ring of light as the new stalk rises from it.
fn rebirth(pen: Pen, animal: Animal, stage_age: F64) {
  progress = stage_age / sprouting_ticks
  if progress >= 1.0 { return }
  pen.save()
  pen.global_alpha = 1.0 - progress
  swimmer.paint(pen, animal.genes, Pose { collapse: 1.0 }, 0.0)
  pen.begin_path()
  pen.arc(0, -8, 18.0 + 90.0 * progress.sqrt(), 0, tau)
  stroke(pen, hsl(gold, 100, 80), 2.0)
  pen.restore()
}
