import ./state { UserName }

const spaces: [Str] = [" ", "  ", "\t", "\n", "\u{a0}", "\u{2009}", " \u{200b} "]
const unseen: [Str] = ["", "\u{ad}", "\u{200b}", "\u{200d}", "\u{2060}", "\u{fe0f}", "\u{feff}"]

test "no spacing or invisible character makes a name a new one" {
  (space, mark) = (spaces[each(0..spaces.size)], unseen[each(0..unseen.size)])
  for disguised in [
    "São{space}Lu{mark}ís",
    "{space}{mark}SÃO LUÍS",
    "Sa{mark}\u{303}o Luís{space}",
  ] {
    expect namesake(disguised, ["Santos", "São Luís"]) == "São Luís"
  }
}

test "names that look different are different" {
  all: List<Text> = ["Ana Lima", "Ana Lima 2", "Analima", "Aná Lima", "李明", "D'Ávila-Sá"]
  for name in all { expect is_distinct(name, all) }
}

expect tidy(" Rio\u{a0} Verde\n") == "Rio Verde"
expect tidy("é".repeat(100)) == "é".repeat(100)

test "a name that has been tidied can be saved" (typed: UserName) {
  name = tidy(typed) catch _ { return }
  expect UserName.of(name) is not none and is_distinct(name, [name])
}
