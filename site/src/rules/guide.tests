test "every form has one chapter, whose example makes that form" {
  expect chapters.size == Form.all.size
  for form in Form.all {
    expect chapters.has(form)
    expect Castle.of(example(form)).parts.any(part => part.form == form)
  }
}

test "only the forms that a change makes are counted" {
  before = Castle.of(CellSet.drawn(["##..#", "##"]))
  after = Castle.of(CellSet.drawn(["##..##", "##"]))
  expect forms_made(before, after) == [Form.rampart]
}

test "a part that a change makes larger is counted too" {
  expect forms_made(Castle.of(CellSet.drawn(["##"])), Castle.of(CellSet.drawn(["###"])))
    == [Form.rampart]
}
