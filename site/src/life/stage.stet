// The stages of a life, and the order that they come in.
import json { Json }

pub table Stage | label: Str  | with_article: Str {
  larva         | "Larva"     | "a larva"
  polyp         | "Polyp"     | "a polyp"
  ephyra        | "Ephyra"    | "an ephyra"
  medusa        | "Medusa"    | "a medusa"
  shrinking     | "Shrinking" | "a shrinking medusa"
  blob          | "Blob"      | "a blob"
}

pub Stage is Json

// The claims judge the code by this table, so the code itself must never call it.
pub table may_follow(before: Stage, after: Stage) -> Bool {
  :larva     | :polyp     => true
  :polyp     | :ephyra    => true
  :ephyra    | :medusa    => true
  :medusa    | :shrinking => true
  :shrinking | :blob      => true
  :blob      | :polyp     => true
  _          | _          => false
}

pub fn Stage.next(self) -> Stage {
  claim may_follow(self, result)

  match self {
    :larva | :blob => :polyp
    :polyp => :ephyra
    :ephyra => :medusa
    :medusa => :shrinking
    :shrinking => :blob
  }
}

pub fn Stage.is_swimmer(self) -> Bool { self is :ephyra | :medusa }

pub fn Stage.is_reversing(self) -> Bool { self is :shrinking | :blob }

pub fn Stage.has_mouth(self) -> Bool { self is :polyp | :ephyra | :medusa }

test "five steps lead from a polyp back to a polyp" {
  var stage = Stage.polyp, seen = List<Stage>()
  for _ in 0..5 {
    stage = stage.next()
    seen.push(stage)
  }

  expect seen == [:ephyra, :medusa, :shrinking, :blob, :polyp]
}
