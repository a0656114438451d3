import ../../rules/grid { touching }
import ../../rules/guide { example }
import ../../rules/islands { citadel, doodle }
import ../../rules/samples { Sample }
import ../camera { Camera }
import ../growth { Growth }
import ../pick { cell_of }
import ../pieces { pieces_of }
import ../scene { Scene }

test "nobody on the ground walks through stone, and nobody aloft walks on air" {
  castle = Castle.of(Sample.all[each(0..3)].stones())
  for actor in cast_of(castle, pieces_of(castle)) + wildlife(castle) {
    if actor.figure == :spray { continue }  // A fountain holds it up, and that isn't a block.
    for tick in 0..80 {
      place = actor.place_at(F64(tick) * 0.7)
      if cell_of(place.ground()) is some(cell) { expect castle.stones.has(cell) == (place.z > 0.0) }
    }
  }
}

fn figures_in(rows: [Text]) -> List<Figure> {
  castle = Castle.of(CellSet.drawn(rows, left: 3, top: 3))
  cast_of(castle, pieces_of(castle)).map(actor => actor.figure)
}

test "each part has residents that suit it" {
  expect figures_in(["###"]) == [Figure.person(:sentry)]
  expect figures_in(["###", "###"]) == [Figure.horse]
  expect figures_in(["###", "###", "###"]).has(:person(:king))
}

test "a courtyard's people leave when its wall is opened" {
  expect figures_in(["#####", "#...#", "#...#", "#...#", "#####"]).has(:person(:lady))
  expect not figures_in(["#####", "#...#", "#....", "#...#", "#####"]).has(:person(:lady))
}

// What moves in the guidebook's pattern for each form. The first is the one who lives there.
table expected(form: Form) -> List<Figure> {
  :great_gatehouse => [:person(:porter), :person(:sentry), :flag]
  :great_tower     => [:person(:constable), :flag]
  :gatehouse       => [:person(:sentry), :flag]
  :wizards_tower   => [:person(:wizard), :sparks]
  :lighthouse      => [:person(:keeper), :beam]
  :tower           => [:person(:archer), :flag]
  :cloister        => [:person(:monk)]
  :palace          => [:person(:queen), :flag]
  :keep            => [:person(:king), :person(:sentry), :flag]
  :curtain_wall    => [:person(:watchman)]
  :forebuilding    => [:person(:steward)]
  :great_hall      => [:person(:cook), :person(:page), :smoke]
  :stables         => [:horse]
  :bastion         => [:person(:gunner)]
  :chapel          => [:person(:monk)]
  :windmill        => [:person(:farmhand), :sails]
  :turret          => [:dove]
  :rampart         => [:person(:sentry)]
  :postern         => [:person(:turnkey)]
  :stone_circle    => [:person(:druid)]
  :well            => [:person(:farmhand)]
  :waystone        => [:person(:mason)]
  :moat            => [:swan]
  :secret_garden   => [:person(:lady), :person(:page), :spray]
  :herb_garden     => [:person(:monk)]
  :tiltyard        => [:knight, :person(:page)]
  :orchard         => [:person(:farmhand), :hen]
  :courtyard       => [:person(:lady), :person(:page), :spray]
  :market          => [:person(:merchant), :person(:farmhand), :person(:lady), :hen]
  :bailey          => [:hen, :person(:farmhand)]
}

fn cast_of_part(part: Part, castle: Castle) -> List<Actor> {
  pieces = pieces_of(castle)
  pieces.filter(piece => part.cells.has(piece.corner())).flat_map(stationed)
    + walkers(part, castle, Ground.of(castle, pieces))
}

test "each form has its own residents, and no others" {
  form = Form.all[each(0..Form.all.size)]
  castle = Castle.of(example(form))
  part = castle.parts.first_where(it => it.form == form) else panic("an example lacks its form")
  figures = cast_of_part(part, castle).map(actor => actor.figure)
  expect (form, Set.of(figures)) == (form, Set.of(expected(form)))
}

// 200 doodles, and then 50 citadels.
fn island(seed: Int) -> CellSet {
  if seed < 200 { doodle(u32(seed)) } else { citadel(u32(seed)) }
}

fn is_at_home(actor: Actor, home: [Cell]) -> Bool {
  actor.route.all(place => cell_of(place.ground()) is some(cell) and home.has(cell))
}

// A horse can't climb, so a stables with no ground beside it has its farmhand on the roof.
fn has_no_paddock(part: Part, castle: Castle) -> Bool {
  part.form == :stables
    and part.cells.flat_map(beside).all(
      cell => castle.stones.has(cell)
        or castle.form_at(cell) is some(:moat | :gatehouse | :great_gatehouse)
    )
}

test "someone lives in or beside each part of a doodled island, however cramped it is" {
  for seed in 0..250 {
    castle = Castle.of(island(seed))
    cast = cast_of(castle, pieces_of(castle))
    for part in castle.parts {
      home = part.cells + if part.form.is_yard() { [] } else { part.cells.flat_map(beside) }
      owner: Figure = if has_no_paddock(part, castle) {
        :person(:farmhand)
      } else {
        expected(part.form)[0]
      }

      is_lived_in = cast.any(actor => actor.figure == owner and is_at_home(actor, home))
      expect (seed, part, is_lived_in) == (seed, part, true)
    }
  }
}

test "on a doodled island, everyone stands on something, and only swans are in the moat" {
  for seed in 0..250 {
    castle = Castle.of(island(seed))
    for actor in cast_of(castle, pieces_of(castle)).filter(it => it.figure != :spray) {
      for i, place in actor.route {
        cell = cell_of(place.ground()) else panic("a resident is at sea")
        is_built_on = castle.stones.has(cell) or castle.form_at(cell) == Form.postern
        expect is_built_on == (place.z > 0.0)
        expect (castle.form_at(cell) == Form.moat) == (actor.figure == :swan)
        expect i == 0 or (place - actor.route[i - 1]).ground().length() == 1.0
      }
    }
  }
}

test "the lady of a one-square courtyard stays behind its walls, from every side" {
  castle = Castle.of(CellSet.drawn(["###", "#.#", "###"]))
  (pieces, camera) = (pieces_of(castle), Camera(yaw: each(0.45, 2.0, 3.6, 5.2)))
  scene = Scene.of(castle, pieces, camera, Growth().ages)
  ladies = cast_of(castle, pieces).filter(actor => actor.figure == :person(:lady))
  expect ladies.map(it => scene.layers_behind(it.pose(camera, 0.0).place))
    == [scene.layers_behind(point(1.5, 1.5).at(0.0))]
}

test "nobody stands under an arch, even at a well that has a gateway on every side" {
  castle = Castle.of(CellSet.drawn(["##.##", "##.##", "..#..", "##.##", "##.##"], left: 3, top: 3))
  cast = cast_of(castle, pieces_of(castle))
  expect Set.of(cast.map(it => it.figure))
    == Set.of([Figure.flag, Figure.person(:sentry), Figure.person(:farmhand)])
  expect cast.filter(it => it.figure == :person(:farmhand)).map(it => it.route)
    == [[point(5.5, 5.5).at(1.3)]]
}

test "a stables with a moat all round it has its farmhand on the ridge" {
  rows: List<Text> = ["#######", "#.....#", "#.###.#", "#.###.#", "#.....#", "#######"]
  castle = Castle.of(CellSet.drawn(rows))
  expect castle.parts[0].form == :stables and castle.parts.last()?.form == Form.moat
  expect cast_of_part(castle.parts[0], castle).map(it => (it.figure, it.route))
    == [(Figure.person(:farmhand), [point(3.0, 3.0).at(1.95)])]
}

// Puts a wall round these blocks, one square clear of them, so that the ground between is a moat.
fn moated(stones: CellSet) -> CellSet {
  near = CellSet.of(stones.cells().flat_map(touching))
  CellSet.matching(
    cell => stones.has(cell) or (not near.has(cell) and touching(cell).any(it => near.has(it)))
  )
}

fn expect_all_lived_in(stones: CellSet) {
  castle = Castle.of(stones)
  (pieces, ground) = (pieces_of(castle), Ground.of(castle, pieces_of(castle)))
  for part in castle.parts {
    own = pieces.filter(piece => part.cells.has(piece.corner())).flat_map(stationed)
      + walkers(part, castle, ground)
    is_lived_in =
      own.any(it => it.figure is not (:flag | :smoke | :spray | :sparks | :sails | :beam))
    expect (part.form, is_lived_in) == (part.form, true)
  }
}

test "every part has a living resident of its own, even with a moat right up to its walls" {
  for form in Form.all { expect_all_lived_in(moated(example(form))) }
  for seed in 0..250 {
    expect_all_lived_in(island(seed))
    expect_all_lived_in(moated(island(seed)))
  }
}

test "a great gatehouse or a forebuilding with a moat all round it has its own on the roof" {
  (form, figure, place) = each(
    (Form.great_gatehouse, Figure.person(:porter), point(8.5, 9.5).at(3.2)),
    (Form.forebuilding, Figure.person(:steward), point(8.5, 10.5).at(1.625)),
  )

  // Ground beside a gate is never a moat, so this gate is walled up at both ends.
  walled_up = "..###.. ###.### ###.### ###.### ..###.."
  pattern = if form == :forebuilding { "### ### ### .##" } else { walled_up }
  stones = CellSet.drawn(pattern.words().list().map(it => "{it}"), left: 7, top: 7)
  castle = Castle.of(moated(stones))
  part = castle.parts.first_where(it => it.form == form) else panic("the moat changed it")
  people = cast_of_part(part, castle).filter(it => it.figure != :flag)
  expect people.map(it => (it.figure, it.route)) == [(figure, [place])]
}

test "a postern's turnkey stands by its door, or on its roof if there's a moat on both sides" {
  (stones, places) = each(
    (example(:postern), [point(9.5, 6.5).at(0.0), point(9.5, 8.5).at(0.0)][..]),
    (moated(example(:postern)), [point(9.5, 7.5).at(1.3)][..]),
  )
  castle = Castle.of(stones)
  turnkeys = cast_of(castle, pieces_of(castle)).filter(it => it.figure == :person(:turnkey))
  expect turnkeys.size == 1 and turnkeys[0].route.all(it => places.has(it))
}
