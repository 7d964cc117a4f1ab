// A table of every animal that the colony has had.
import fields
import extra/data_table
import ../game
import ../life/animal { Animal }
import ../life/units { percent, whole_days }
import ../words/names { name_of }
import ../words/status

data Member {
  id: Size,
  name: Text,
  parent: Text,
  stage: Text,
  age: Int,
  reserves: Int,
  returns: Int,
}

Member is fields.Fields

fn member_of(id: Size, animal: Animal) -> Member {
  Member {
    id,
    name: name_of(id),
    parent: animal.parent.map(name_of) else "The sea",
    stage: status.standing(animal),
    age: whole_days(animal.age),
    reserves: percent(animal.reserves),
    returns: animal.returns(),
  }
}

// The living come first, then those at sea and then the dead, each in the order of their birth.
fn members_of(animals: [Animal]) -> List<Member> {
  members = List.filled_by(animals.size, id => member_of(id, animals[id]))
  members.sorted_by(member => Int(animals[member.id].fate()))
}

pub view Lineage() {
  live columns = [
    data_table.column("name", "Name", width: 80),
    data_table.column("parent", "From", width: 80),
    data_table.column("stage", "Stage", width: 88),
    data_table.column("age", "Days old", width: 104, numeric: true),
    data_table.column("reserves", "Reserves", width: 108, numeric: true),
    data_table.column("returns", "Returns", width: 96, numeric: true),
  ]
  live members = members_of(game.tank.colony.animals)
  live table = data_table.table(@members, member => member.name, @columns, is_paged: false)

  <section class="panel lineage">
    <h2>"The lineage"</h2>
    <data_table.Table table={@table} label="The lineage" style.max-height="30rem">
      view cell(member, field) {
        match field {
          "name" => <NameButton member={member}/>
          "reserves" => "{member.reserves}%"
          else => "{@table.cell_text(member, field)}"
        }
      }
    </data_table.Table>
  </section>
}

view NameButton(member: Member) {
  <button
    class="link"
    class.followed={member.id == game.followed}
    aria-label="Follow {member.name}"
    on.click={game.follow(member.id)}
  >
    {member.name}
  </button>
}
