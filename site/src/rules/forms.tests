const plain_tower = Mass {
  size: 4,
  span: 2,
  oblong_length: 2,
  is_in_cloister: false,
  abuts_core: false,
  abuts_great_core: false,
  flanks_gate: false,
  stands_free: true,
  is_sheltered: false,
  is_on_shore: false,
}

test "a gatehouse beats a lighthouse, which beats a tower" {
  expect best_form(:thick(plain_tower)) == :tower
  expect best_form(:thick(Mass { ..plain_tower, is_on_shore: true })) == :lighthouse
  expect best_form(:thick(Mass { ..plain_tower, is_on_shore: true, flanks_gate: true }))
    == :gatehouse
}

// A gateway is the one exception, since it has no stone that could be a tower.
test "whatever fits a form also fits the form that it's a kind of" (reading: Reading) {
  for form in Form.all {
    if form.fits(reading) and form.kind() is some(kind) {
      expect kind.fits(reading) or reading is :gateway | :great_gateway
    }
  }
}
