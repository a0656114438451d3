fn built(rows: [Text]) -> Castle { Castle.of(CellSet.drawn(rows)) }

test "a new block lies plain, rises, and ends as if it had always been there" {
  var growth = Growth()
  growth.notice(built(["#"]))
  expect rise(growth.ages[0]) is none
  growth.advance(0.35)
  expect 0.3 < (rise(growth.ages[0]) else 0.0) < 1.0
  growth.advance(3.0)
  expect rise(growth.ages[0]) == 1.0 and growth.ages == Growth().ages and growth.heralds.is_empty()
}

test "a courtyard's floating title goes as soon as its wall is opened" {
  var growth = Growth()
  growth.notice(built(["###", "#.#", "##"]))
  growth.advance(3.0)
  growth.notice(built(["###", "#.#", "###"]))
  expect growth.heralds.any(herald => herald.form == :courtyard)
  growth.notice(built(["###", "#.#", "##"]))
  expect not growth.heralds.any(herald => herald.form == :courtyard)
}
