// An animal's life as a spiral, on a dial of the stages.
import ../life/animal { Animal }
import ../life/spiral { on_dial, outer_radius, sector_of }
import ../life/stage { Stage }
import ../tank/space { Vector }

const rim: F64 = outer_radius + 5.0

pub view LifeDial(subject: Animal) {
  live arcs = spiral.arcs(subject.chapters, subject.age)

  <figure>
    <svg
      viewBox="-156 -128 312 246"
      role="img"
      aria-label="Its life as a spiral, with {subject.returns().with_noun("return", "returns")} to youth"
    >
      <circle class="rim" r={rim}/>
      for stage in Stage.all {
        if stage != :larva { <Sector stage={stage} is_now={stage == subject.stage}/> }
      }
      for index, arc in @arcs key index {
        <polyline class="stage-{arc.stage.name}" points={coordinates(arc.points)}/>
      }
      if @arcs.last()?.points.last() is some(tip) {
        <circle class="tip" class.ended={subject.fate() == :dead} cx={tip.x} cy={tip.y} r="3.5"/>
      }
    </svg>
    <figcaption>"Its stages go round. Its age only goes outward."</figcaption>
  </figure>
}

view Sector(stage: Stage, is_now: Bool) {
  live from = on_dial(sector_of(stage) - 0.5, rim)
  live to = on_dial(sector_of(stage) + 0.5, rim)
  live label = on_dial(sector_of(stage), rim + 14.0)

  <g class="stage-{stage.name}" class.now={is_now}>
    <path d="M 0 0 L {@from.x} {@from.y} A {rim} {rim} 0 0 1 {@to.x} {@to.y} Z"/>
    <text x={@label.x * 1.13} y={@label.y * 1.02 + 6.0}>{stage.label}</text>
  </g>
}

fn coordinates(points: [Vector]) -> Text {
  points.map(point => "{point.x.to_fixed(1)},{point.y.to_fixed(1)}").join(" ")
}
