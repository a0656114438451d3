// No drawing uses this height, so it's checked against those that it stands in for.
test "the usual roof is between a gatehouse's walk and a tower's gallery, and on a hall's slope" {
  expect defenses.gate_height <= usual_roof <= towers.gallery_height
  expect houses.hall_eaves <= usual_roof <= houses.hall_ridge
}

test "a click on the stables is taken to be near the middle of the thatch" {
  middle = (houses.stables_eaves + houses.stables_ridge) / 2.0
  expect (roof_height(:stables) - middle).abs() < 0.1
}
