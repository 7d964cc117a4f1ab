// A life as a spiral. Its angle is the stage, which keeps coming round, and its distance from the
// center is the total age, which only grows.
import math { tau }
import ./animal { Chapter }
import ./stage { Stage }
import ./units { ticks_per_day }
import ../tank/space { Vector }

const inner_radius = 12.0
pub const outer_radius = 100.0

// A life that's shorter than this doesn't reach the rim.
const shortest_span = 10 * ticks_per_day
const steps_per_arc = 14

pub data Arc { stage: Stage, points: List<Vector> }

// The dial has five sectors, clockwise from the top. A larva comes in through the blob's.
pub table sector_of(stage: Stage) -> F64 {
  :polyp          => 0.0
  :ephyra         => 1.0
  :medusa         => 2.0
  :shrinking      => 3.0
  :blob or :larva => 4.0
}

// A whole number is the middle of its sector.
pub fn on_dial(sector: F64, radius: F64) -> Vector {
  angle = tau * sector / 5.0
  Vector(angle.sin(), -angle.cos()) * radius
}

pub fn arcs(chapters: [Chapter], age: Size) -> List<Arc> {
  List.filled_by(chapters.size, index => {
    chapter = chapters[index]
    next = chapters.get(index + 1)
    duration = F64((next?.age else age) - chapter.age)

    // Nobody knows how long the present stage will last, so its arc never quite closes.
    sweep = if next is none { duration / (duration + 40.0) } else { 1.0 }
    arc(chapter, duration, sweep, F64(max(age, shortest_span)))
  })
}

fn arc(chapter: Chapter, duration: F64, sweep: F64, span: F64) -> Arc {
  points = List.filled_by(steps_per_arc + 1, step => {
    along = F64(step) / F64(steps_per_arc)

    // Easing the age lets arcs of very different lengths meet without a corner.
    age = F64(chapter.age) + duration * along * along * (3.0 - 2.0 * along)
    radius = inner_radius + (outer_radius - inner_radius) * age / span
    on_dial(sector_of(chapter.stage) - 0.5 + sweep * along, radius)
  })

  Arc { stage: chapter.stage, points }
}
