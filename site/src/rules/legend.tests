test "an entry adds up all the parts of its form" {
  castle = Castle.of(CellSet.drawn(["######", "#..#.#", "######"]))
  found = entries(castle, castle.parts.map(part => "at {part.cells[0]}"))
  expect found.last()
    == Entry { form: :courtyard, number: 3, names: ["at 23", "at 26"], size: "3 squares" }
}

test "an outline leaves out the sides that two cells share" {
  expect outline_path(CellSet.drawn(["##", "#."]).cells())
    == "M0 0h1M0 0v1" + "M1 0h1M1 1h1M2 0v1" + "M0 2h1M0 1v1M1 1v1"
}
