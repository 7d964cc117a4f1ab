const given_names: List<Text> = [
  "Nori", "Pip", "Luma", "Wisp", "Coral", "Miso", "Opal", "Bree", "Kai", "Dot", "Marin", "Sol",
  "Isla", "Finn", "Pearl", "Umi", "Tansy", "Moss", "Nell", "Rio", "Sula", "Echo", "Quill", "Vela",
  "Cove", "Juno", "Lark", "Nami", "Orla", "Tavi", "Yara", "Zell",
]

// No two animals have the same name, since the names get a number once they've all been used.
pub fn name_of(id: Size) -> Text {
  name = given_names[id % given_names.size]
  if id < given_names.size { name } else { "{name} {id / given_names.size + 1}" }
}

expect name_of(0) == "Nori" and name_of(33) == "Pip 2"
expect Set.of(List.filled_by(200, id => name_of(id))).size == 200
