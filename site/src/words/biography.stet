// An animal's chapters, told as a story with one part for each childhood.
import ./names { name_of }
import ../life/animal { Animal, Chapter, Worry }
import ../life/units { percent, whole_days }
import ../tank/sea
import ../tank/tank { Tank }

pub data Part { title: Text, sentences: List<Text> = [] }

pub fn Part.text(self) -> Text { @sentences.join(" ") }

pub fn tell(tank: Tank, id: Size) -> List<Part> {
  subject = tank.colony.animals[id]
  var parts = List<Part>()
  for index, chapter in subject.chapters {
    is_return = index > 0 and subject.chapters[index - 1].stage == :blob
    if index == 0 or is_return { parts.push(Part { title: childhood_title(parts.size + 1) }) }

    edit sentences = parts[parts.size - 1].sentences
    sentences.push(
      if index == 0 {
        birth(tank, id)
      } else if is_return {
        "At {days(chapter.age)} old, {name_of(id)} began again as a polyp."
      } else {
        change(chapter, parts.size)
      }
    )

    if budding(tank, id, index) is some(sentence) { sentences.push(sentence) }
  }

  if ending(tank, subject) is some(sentence) { parts[parts.size - 1].sentences.push(sentence) }
  parts
}

pub fn as_plain_text(tank: Tank, id: Size) -> Text {
  "The life of {name_of(id)}\n"
    + tell(tank, id).map(part => "\n{part.title}\n{part.text()}\n").join("")
}

const ordinals: List<Text> = [
  "First", "Second", "Third", "Fourth", "Fifth", "Sixth", "Seventh", "Eighth", "Ninth", "Tenth",
]

fn childhood_title(number: Int) -> Text {
  if ordinals.get(number - 1) is some(word) { "{word} childhood" } else { "Childhood {number}" }
}

fn birth(tank: Tank, id: Size) -> Text {
  subject = tank.colony.animals[id]
  parent = subject.parent else return "{name_of(id)} drifted in from the sea as a larva."
  "{name_of(id)} budded from {name_of(parent)} in {season_of(tank, subject.born)}, with the very same genes."
}

fn change(chapter: Chapter, childhood: Size) -> Text {
  age = days(chapter.age)
  match chapter.stage {
    :larva => panic("no stage leads to a larva")
    :polyp => "At {age} it settled on the floor as a polyp."
    :ephyra => "At {age} it let go and swam."
    :medusa =>
      "By {age} it was {if childhood == 1 { "a grown medusa" } else { "grown up once more" }}."
    :shrinking => "At {age}, {reason(chapter.worry)}, it folded its bell with {percent(chapter.reserves)}% in reserve."
    :blob => as_a_blob(childhood % 4)
  }
}

table as_a_blob(turn: Int) -> Str {
  1    => "It sank, and lay on the floor as a blob."
  2    => "For a day it was a blob, with no mouth and no plans."
  3    => "It knew the way down by now, and rested there as a blob."
  else => "Every cell of the blob forgot what it had been."
}

table reason(worry: Worry) -> Str {
  :heat     => "scalded by the heat"
  :cold     => "numb with cold"
  :storm    => "battered by storms"
  :stirring => "tumbled by its keeper's current"
  :hunger   => "shaken by hunger"
  :old_age  => "weary of being grown up"
}

// The buds that it let go during one chapter, if there were any.
fn budding(tank: Tank, id: Size, index: Size) -> Text? {
  subject = tank.colony.animals[id]
  from = subject.born + subject.chapters[index].age
  to = subject.born + (subject.chapters.get(index + 1)?.age else subject.age)
  var buds = List<Text>()
  for other_id, other in tank.colony.animals {
    if other.parent == id and from < other.born <= to { buds.push(name_of(other_id)) }
  }

  if buds.is_empty() { none } else { "It budded {buds.join(" and ")}." }
}

fn ending(tank: Tank, subject: Animal) -> Text? {
  season = season_of(tank, subject.last_tick())
  match subject.fate() {
    :living => none
    :at_sea => "At {days(subject.age)} old, in {season}, it rode the tide out to sea."
    :dead => "It died as {subject.stage.with_article} in {season}, {days(subject.age)} old."
  }
}

// A birth or an ending is dated by the end of its tick, when the next season may just have begun.
fn season_of(tank: Tank, moment: Size) -> Text {
  season = sea.season_at(max(0, moment - 1))
  "{sea.weather(tank.seed, season).phrase} of year {sea.year_of(season)}"
}

fn days(ticks: Int) -> Text { whole_days(ticks).with_noun("day", "days") }
