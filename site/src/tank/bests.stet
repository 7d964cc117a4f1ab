// Each founder's best score.
import json { Json }
import ./score { final_points }
import ../life/colony { Colony }
import ../life/founders { Founder }

pub type Bests { scores: Map<Founder, Int> = Map() }
  // A best score never goes down, or away.
  claim every method {
    every founder: Founder {
      if (old @scores).get(founder) is some(before) {
        @scores.get(founder) is some(after) and after >= before
      }
    }
  }

pub Bests is Json

pub fn Bests.new() -> Bests { Bests {} }

pub fn Bests.of(self, founder: Founder) -> Int? { @scores.get(founder) }

// Returns whether this line's score is its founder's new best.
pub fn Bests.record(edit self, line: Colony) -> Bool {
  claim if line.founder() is some(founder) and final_points(line) is some(points) {
    result
        == ((old self).of(founder) is none
          or (old self).of(founder) is some(best) and best < points)
      and if result { @of(founder) == points }
      and every other: Founder { other == founder or @of(other) == (old self).of(other) }
  } else {
    not result
  }

  claim result or identical(self, old self)

  founder = line.founder() else return false
  points = final_points(line) else return false
  if @of(founder) is some(best) and best >= points { return false }
  @scores[founder] = points
  true
}
