test "every form has one chapter, whose example makes that form" {
  expect chapters.size == Form.all.size
  for form in Form.all {
    expect chapters.has(form)
    expect Castle.of(example(form)).parts.any(part => part.form == form)
  }
}

test "only the forms that a change makes are counted" {
  before = Castle.of(CellSet.drawn(["##..#", "##"]))
  after = Castle.of(CellSet.drawn(["##..##", "##"]))
  expect forms_made(before, after) == [Form.rampart]
}
