import ../../rules/grid { CellSet }
import ../../rules/guide { example }
import ../../rules/islands { doodle }
import ../pieces { pieces_of }

table fitting(form: Form) -> List<Ornament> {
  :moat          => [:lilies]
  :secret_garden => [:fountain, :roses]
  :herb_garden   => [:herb_bed]
  :tiltyard      => [:tent]
  :orchard       => [:apple_tree]
  :courtyard     => [:fountain, :tub]
  :market        => [:stall]
  :bailey        => [:haystack, :tent]
  else           => []
}

test "each yard in the guidebook has the ornaments that fit it, and no others" {
  form = Form.all[each(0..Form.all.size)]
  castle = Castle.of(example(form))
  found = pieces_of(castle).filter(it => it.form == form).filter_map(it => ornament(it, castle))
  expect (form, Set.of(found)) == (form, Set.of(fitting(form)))
  expect (floor_color(form) is not none)
    == (form.is_yard() or form is :gatehouse | :great_gatehouse)
}

test "no yard is bare on a doodled island, however small it is" {
  for seed in 0..200 {
    castle = Castle.of(doodle(u32(seed)))
    furnished =
      pieces_of(castle).filter(it => ornament(it, castle) is not none).map(it => it.corner())
    bare = castle.parts.filter(
      part => part.form.is_yard() and not part.cells.any(cell => furnished.has(cell))
    )
    expect (seed, bare) == (seed, [])
  }
}

test "a herb garden of one square has a bed, wherever it lies" {
  rows: List<Text> = ["#####", "#####", "##.##", "#####", "#####"]
  castle = Castle.of(CellSet.drawn(rows, left: each(0..3), top: each(0..3)))
  expect pieces_of(castle).filter_map(it => ornament(it, castle)) == [Ornament.herb_bed]
}

test "a market that's one square wide has a stall, wherever it lies" {
  rows: List<Text> = ["##.##", "##.##", ".#.#.", ".#.#.", ".#.#.", "##.##", "##.##"]
  castle = Castle.of(CellSet.drawn(rows, left: each(0..2), top: each(0..2)))
  expect castle.parts.last()?.form == Form.market
  expect pieces_of(castle).any(it => ornament(it, castle) == Ornament.stall)
}
