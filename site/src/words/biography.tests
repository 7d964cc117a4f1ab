import ../helpers/tanks { old_tank, varied_sea, well_kept_until }
import ../life/founders { genes_of }
import ../tank/advice

// The founder gets one meal on day 2, and then the colony is left alone.
fn left_until(day: Int) -> Tank {
  var tank = Tank(1, genes_of(:rapallo))
  for tick in 0..day * 60 {
    if tick == 150 { expect tank.serve_meal(tank.center_of(0)) }
    tank.pass_tick()
  }

  tank
}

// The heat begins on tick 720, and adds a net 48 to stress on each. So the reversal begins on tick
// 866, in day 14, and ends on tick 1016, in day 16.
test "a biography returns to childhood at a greater age" {
  [first, second] = tell(left_until(20), 0) else panic("it has had two childhoods")
  expect first.title == "First childhood" and first.sentences.size == 7
  expect first.sentences[..5] == [
    "Nori drifted in from the sea as a larva.",
    "At 1 day it settled on the floor as a polyp.",
    "It budded Pip and Luma.",
    "At 5 days it let go and swam.",
    "By 7 days it was a grown medusa.",
  ]

  // What it has left depends on the last plankton that it happens to catch.
  reserves = left_until(20).colony.animals[0].chapters[4].reserves / 100
  expect first.sentences[5]
    == "At 14 days, scalded by the heat, it folded its bell with {reserves}% in reserve."
  expect second.title == "Second childhood"
    and second.text() == "At 16 days old, Nori began again as a polyp."
}

test "a bud's story counts from its own birth" {
  expect tell(left_until(8), 1).map(part => part.text()) == [
    "Pip budded from Nori in the bloom of year 1, with the very same genes. By 2 days it was a grown medusa.",
  ]
}

test "a story ends with the animal's death" {
  var tank = Tank(1, genes_of(:rapallo))
  for _ in 0..2400 { tank.pass_tick() }
  expect as_plain_text(tank, 0)
    == "The life of Nori\n\nFirst childhood\n"
      + "Nori drifted in from the sea as a larva. At 1 day it settled on the floor as a polyp. "
      + "It died as a polyp in the fair seas of year 1, 33 days old.\n"
}

expect childhood_title(10) == "Tenth childhood" and childhood_title(11) == "Childhood 11"

test "every bud is named just once in its parent's story" {
  kept = well_kept_until(6000)
  for id, bud in kept.colony.animals {
    parent = bud.parent else continue
    sentences = tell(kept, parent).flat_map(part => part.sentences)
    expect sentences.count(sentence => sentence.contains(name_of(id))) == 1
  }
}

// The bloom's last tick takes the clock from 719 to 720, which is when the heatwave begins.
test "a bud from the last tick of the bloom was born in the bloom" {
  var tank = Tank(1, genes_of(:rapallo))
  for tick in 0..800 {
    if tick == 655 { expect tank.serve_meal(tank.center_of(0)) }
    tank.pass_tick()
  }

  expect tank.colony.animals.map(animal => animal.born) == [0, 720]
  expect tell(tank, 1)[0].sentences[0]
    == "Pip budded from Nori in the bloom of year 1, with the very same genes."
}

test "a birth or a death belongs to the season of the tick that brought it about" {
  tank = Tank(1, genes_of(:rapallo))
  expect [1, 720, 721, 2880, 2881].map(moment => season_of(tank, moment)) == [
    "the bloom of year 1",
    "the bloom of year 1",
    "the heatwave of year 1",
    "the famine of year 1",
    "the bloom of year 2",
  ]
}

fn reversal_told(worry: Worry) -> Text {
  change(Chapter { stage: :shrinking, age: 659, reserves: 4199, stress: 7300, worry }, 1)
}

test reversal_told {
  :heat     => "At 10 days, scalded by the heat, it folded its bell with 41% in reserve."
  :cold     => "At 10 days, numb with cold, it folded its bell with 41% in reserve."
  :storm    => "At 10 days, battered by storms, it folded its bell with 41% in reserve."
  :stirring => "At 10 days, tumbled by its keeper's current, it folded its bell with 41% in reserve."
  :hunger   => "At 10 days, shaken by hunger, it folded its bell with 41% in reserve."
  :old_age  => "At 10 days, weary of being grown up, it folded its bell with 41% in reserve."
}

test "over three years, each reversal is put down to the weather, to hunger or to the keeper" {
  set_time_limit(2m)

  // This keeper follows the hints, but leaves heat, cold and storms to do their own frightening.
  var kept = well_kept_until(0, seed: varied_sea)
  for _ in 0..144 {
    for _ in 0..60 { kept.pass_tick() }
    if kept.weather().strain == 0 or advice.advise(kept) is not :frighten(_) {
      advice.obey(edit kept)
    }
  }

  var causes = Set<Text>()
  for id, subject in kept.colony.animals {
    told =
      tell(kept, id).flat_map(part => part.sentences).filter(it => it.contains("folded its bell"))
    reversals = subject.chapters.filter(chapter => chapter.stage == :shrinking)
    expect told.size == reversals.size
    for index, chapter in reversals {
      cause = match sea.weather(kept.seed, (subject.born + chapter.age - 1) / 720) {
        :heatwave => "heat"
        :storm => "storms"
        :freeze => "cold"
        else => if chapter.worry == :hunger { "hunger" } else { "keeper" }
      }

      expect told[index].contains(cause)
      _ = causes.add(cause)
    }
  }

  expect causes.size == 5
}

test "a reversal that the keeper brings on in a freeze is put down to the keeper" {
  var kept = old_tank(:bocas, 1, 5050)
  kept.frighten(18)
  for _ in 0..60 { kept.pass_tick() }
  told = tell(kept, 18).flat_map(part => part.sentences).last() else ""
  expect told.contains("tumbled by its keeper's current, it folded its bell")
}

test "each childhood has a part, which names the buds of that childhood alone" {
  kept = well_kept_until(44 * 60)
  parts = tell(kept, 0)
  expect parts.map(part => part.title) == ["First childhood", "Second childhood", "Third childhood"]
  expect parts.map(part => part.sentences.filter(it => it.starts_with("It budded")).join(" "))
    == ["It budded Pip and Luma.", "It budded Wisp and Miso.", ""]
  expect parts[1].text().contains("it was grown up once more.")
}

// Coral is born on day 25, and nobody frightens it before the famine, which begins on day 36.
test "a grandchild's story has its own parent, and the season and stage in which it died" {
  var tank = well_kept_until(30 * 60)
  while tank.colony.animals[4].is_alive() { tank.pass_tick() }
  expect tell(tank, 4).flat_map(part => part.sentences) == [
    "Coral budded from Pip in the fair seas of year 1, with the very same genes.",
    "By 2 days it was a grown medusa.",
    "It died as a medusa in the famine of year 1, {tank.tick() / 60 - 25} days old.",
  ]
}
