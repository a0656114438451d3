// A slow, plain statement of each form, after the guidebook's hints. It shares no code with the
// survey and doesn't use the order of Form, so that one slip can't change both.
import ./castle { Castle }
import ./chance
import ./forms { Form }
import ./grid { CellSet, side }
import ./guide { example }
import ./islands { breached, citadel, doodle, wards }
import ./samples { Sample }

type Place = (Int, Int)
type Places = Set<Place>

const sides: List<Place> = [(0, -1), (1, 0), (0, 1), (-1, 0)]
const all_round: List<Place> = sides + [(-1, -1), (1, -1), (1, 1), (-1, 1)]

fn rectangle(x: Int, y: Int, width: Int, depth: Int) -> List<Place> {
  List.filled_by(width * depth, i => (x + i % width, y + i / width))
}

fn moved(place: Place, way: Place, steps: Int = 1) -> Place {
  (place.0 + way.0 * steps, place.1 + way.1 * steps)
}

fn is_at_edge(place: Place) -> Bool {
  min(place.0, place.1) == 0 or max(place.0, place.1) == side - 1
}

fn covers(places: Places, wanted: [Place]) -> Bool { wanted.all(it => places.has(it)) }

fn reach(start: Place, ways: [Place], can_enter: fn(Place) -> Bool) -> List<Place> {
  var seen = Set.of([start]), waiting: List<Place> = [start], reached = List<Place>()
  while waiting.pop() is some(place) {
    reached.push(place)
    for next in ways.map(way => moved(place, way)) {
      if seen.has(next) or not can_enter(next) { continue }
      seen.add(next)
      waiting.push(next)
    }
  }

  reached
}

fn joined_groups(places: [Place]) -> List<List<Place>> {
  within = Set.of(places)
  var found = List<List<Place>>(), seen = Set<Place>()
  for place in places {
    if seen.has(place) { continue }
    group = reach(place, sides, it => within.has(it))
    for it in group { seen.add(it) }
    found.push(group.sorted())
  }

  found
}

// The ground that someone who sails round the island can't walk to.
fn shut_in(walls: [Place]) -> List<Place> {
  blocked = Set.of(walls)
  open = Set.of(
    reach(
      (-1, -1),
      all_round,
      it => -1 <= it.0 <= side and -1 <= it.1 <= side and not blocked.has(it),
    )
  )
  rectangle(0, 0, side, side).filter(it => not open.has(it) and not blocked.has(it))
}

fn is_rectangle(places: [Place], short: Int, long: Int) -> Bool {
  (x, y) = places.min() else return false
  [rectangle(x, y, short, long), rectangle(x, y, long, short)].any(
    it => Set.of(it) == Set.of(places)
  )
}

fn is_square_core(core: [Place]) -> Bool { is_rectangle(core, 3, 3) or is_rectangle(core, 4, 4) }

fn is_cross(places: [Place], stem: Int) -> Bool {
  places.any(middle => sides.any(long_way => {
    arms = sides.map(way => moved(middle, way))
    covers(Set.of(places), arms)
      and Set.of(arms + List.filled_by(stem + 1, i => moved(middle, long_way, steps: i)))
        == Set.of(places)
  }))
}

fn is_postern(stones: Places, place: Place) -> Bool {
  around = all_round.filter(way => stones.has(moved(place, way)))
  not stones.has(place)
    and around.size == 2
    and sides.any(way => covers(stones, [-2, -1, 1, 2].map(far => moved(place, way, steps: far))))
}

data Gate { form: Form, towers: List<Place>, opening: List<Place> }

data Island {
  stones: Places,
  thick: Places,
  cores: List<List<Place>>,
  gates: List<Gate>,
  posterns: List<Place>,
  inside: Places,  // This is the ground that's shut in once the gates and posterns are.
}

fn Island.of(blocks: [Place]) -> Island {
  stones = Set.of(blocks)
  squares = blocks.map(((x, y)) => rectangle(x, y, 2, 2)).filter(it => covers(stones, it))
  thick = Set.of(squares.flat_map(it => it))
  towers = squares.filter(
    square => square.all(
      place => sides.map(way => moved(place, way)).all(it => square.has(it) or not thick.has(it))
    )
  )
  solid = blocks.map(((x, y)) => rectangle(x, y, 3, 3)).filter(it => covers(stones, it))
  cores = joined_groups(solid.flat_map(it => it))
  var gates = List<Gate>()
  for tower in towers {
    (x, y) = tower[0]
    for gap in 1..=2 {
      east = (rectangle(x + 2, y, gap, 2), rectangle(x + 2 + gap, y, 2, 2))
      south = (rectangle(x, y + 2, 2, gap), rectangle(x, y + 2 + gap, 2, 2))
      for (opening, twin) in [east, south] {
        if towers.has(twin) and not opening.any(it => stones.has(it)) {
          gates.push(Gate { form: :gatehouse, towers: tower + twin, opening })
        }
      }
    }
  }

  for core in cores.filter(it => is_square_core(it)) {
    ((x, y), size) = (core[0], if core.size == 9 { 3 } else { 4 })
    for gap in 1..=3 {
      east = (rectangle(x + size, y, gap, size), rectangle(x + size + gap, y, size, size))
      south = (rectangle(x, y + size, size, gap), rectangle(x, y + size + gap, size, size))
      for (opening, twin) in [east, south] {
        if cores.has(twin.sorted()) and not opening.any(it => stones.has(it)) {
          gates.push(Gate { form: :great_gatehouse, towers: core + twin, opening })
        }
      }
    }
  }

  posterns = rectangle(0, 0, side, side).filter(it => is_postern(stones, it))
  inside = Set.of(shut_in(blocks + posterns + gates.flat_map(gate => gate.opening)))
  Island { stones, thick, cores, gates, posterns, inside }
}

fn Island.is_gateway(self, place: Place) -> Bool { @gates.any(gate => gate.opening.has(place)) }

fn Island.building_at(self, place: Place) -> List<Place> {
  reach(place, sides, it => @stones.has(it))
}

fn Island.shelters(self, building: [Place]) -> Bool {
  building.all(
    place => all_round
      .map(way => moved(place, way))
      .all(it => @stones.has(it) or @posterns.has(it) or @inside.has(it) or @is_gateway(it))
  )
}

// Names a whole joined group of thick blocks, by the numbered rules of README.md.
fn Island.name_thick(self, group: [Place], building: [Place], edit forms: Map<Place, Form>) {
  cores = @cores.filter(it => group.has(it[0]))
  for core in cores {
    has_peer = @cores.any(it => it != core and building.has(it[0]) and it.size >= core.size)
    if @gates.any(gate => gate.towers.has(core[0])) {
      name(core, :great_gatehouse, edit forms)
    } else if is_square_core(core) and has_peer {
      name(core, :great_tower, edit forms)
    }
  }

  if 1 <= shut_in(group).size <= 36 and not group.any(it => forms.has(it)) {
    name(group, :cloister, edit forms)
    return
  }

  for core in cores.filter(it => not forms.has(it[0])) {
    name(core, if @shelters(building) { :palace } else { :keep }, edit forms)
  }

  for piece in joined_groups(group.filter(it => not forms.has(it))) {
    beside = piece.flat_map(it => sides.map(way => moved(it, way)))
    against = beside.filter(it => @stones.has(it)).filter_map(it => forms.get(it))
    name(piece, @piece_form(piece, against, building), edit forms)
  }
}

fn Island.piece_form(self, piece: [Place], against: [Form], building: [Place]) -> Form {
  if against.any(it => it is :great_tower | :great_gatehouse) { return :curtain_wall }
  if against.any(it => it is :keep | :palace) and piece.size <= 4 { return :forebuilding }
  if is_rectangle(piece, 2, 2) {
    stands_alone = building.size == 4
    if @gates.any(gate => gate.towers.has(piece[0])) { return :gatehouse }
    if stands_alone and @shelters(building) { return :wizards_tower }
    return if stands_alone and piece.any(is_at_edge) { :lighthouse } else { :tower }
  }

  if is_rectangle(piece, 2, 3) { return :stables }
  if is_rectangle(piece, 2, piece.size / 2) { return :great_hall }
  (columns, rows) = (Set.of(piece.map(it => it.0)), Set.of(piece.map(it => it.1)))
  if rows.size >= 11 or columns.size >= 11 { :curtain_wall } else { :bastion }
}

fn Island.is_alone(self, place: Place) -> Bool {
  @stones.has(place) and not sides.any(way => @stones.has(moved(place, way)))
}

fn Island.lone_form(self, place: Place) -> Form {
  middles = sides.map(way => moved(place, way))
  if middles.any(middle => sides.all(way => @is_alone(moved(middle, way)))) { return :stone_circle }
  if @shelters([place]) { :well } else { :waystone }
}

fn Island.wall_form(self, place: Place) -> Form {
  arms = sides.filter(way => covers(@stones, [moved(place, way), moved(place, way, steps: 2)]))
  if arms.any(way => way.0 == 0) and arms.any(way => way.1 == 0) { :turret } else { :rampart }
}

fn Island.name_blocks(self, building: [Place], edit forms: Map<Place, Form>) {
  is_crossed = building.size >= 5 and is_cross(building, building.size - 4)
  for place in building {
    if forms.has(place) { continue }
    if @thick.has(place) {
      @name_thick(reach(place, sides, it => @thick.has(it)), building, edit forms)
    } else if is_crossed {
      forms[place] = if building.size == 5 { :windmill } else { :chapel }
    } else {
      forms[place] = if @is_alone(place) { @lone_form(place) } else { @wall_form(place) }
    }
  }
}

// Whether someone can walk from this yard to the shore or to another yard, past no locked door.
fn Island.leads_out(self, yard: [Place], locked: [Place] = []) -> Bool {
  own = Set.of(yard)
  reach(
    yard[0],
    all_round,
    it => 0 <= it.0 < side and 0 <= it.1 < side and not @stones.has(it) and not locked.has(it),
  ).any(it => is_at_edge(it) or (@inside.has(it) and not own.has(it)))
}

fn Island.yard_form(self, yard: [Place], forms: Map<Place, Form>) -> Form {
  border = yard.flat_map(place => all_round.map(way => moved(place, way)))
  gate_count = @gates.count(gate => gate.opening.any(it => border.has(it)))
  if @leads_out(yard) {
    return if gate_count >= 2 and @leads_out(yard, locked: @posterns) { :market } else { :bailey }
  }

  neighbors = border.filter_map(it => forms.get(it))
  is_narrow = not yard.any(((x, y)) => rectangle(x, y, 2, 2).all(it => yard.has(it)))
  if gate_count == 0 {
    if is_narrow and yard.size >= 6 and not neighbors.has(Form.well) { return :moat }
    walls = Set.of(border.filter(it => @stones.has(it)))
    if walls.all(it => @shelters(@building_at(it))) { return :secret_garden }
  }

  cloisters = joined_groups(forms.keys().filter(it => forms.get(it) == Form.cloister))
  if cloisters.any(ring => covers(Set.of(shut_in(ring)), yard)) { return :herb_garden }
  if neighbors.has(Form.stables) { return :tiltyard }
  if neighbors.has(Form.chapel) { :orchard } else { :courtyard }
}

fn name(places: [Place], form: Form, edit forms: Map<Place, Form>) {
  for place in places { forms[place] = form }
}

fn plain_forms(blocks: [Place]) -> Map<Place, Form> {
  island = Island.of(blocks)
  var forms = Map<Place, Form>()
  name(island.posterns, :postern, edit forms)
  for gate in island.gates { name(gate.opening, gate.form, edit forms) }
  for place in blocks {
    if not forms.has(place) { island.name_blocks(island.building_at(place), edit forms) }
  }

  for place in island.inside {
    if forms.has(place) { continue }
    yard = reach(place, all_round, it => island.inside.has(it))
    form = island.yard_form(yard, forms)
    name(yard, form, edit forms)
  }

  forms
}

fn expect_plain_forms(stones: CellSet) {
  castle = Castle.of(stones)
  places = rectangle(0, 0, side, side)
  expected = plain_forms(stones.cells().map(cell => places[cell]))
  for cell, place in places {
    expect (place, castle.form_at(cell)) == (place, expected.get(place))
  }

  for part in castle.parts {
    is_ground = not part.cells.any(cell => stones.has(cell))
    ways = if is_ground or part.form == :stone_circle { all_round } else { sides }
    whole = reach(places[part.cells[0]], ways, it => expected.get(it) == part.form)
    expect part.cells.map(cell => places[cell]).sorted() == whole.sorted()
  }
}

const doodle_count = 1500

test "the guidebook's patterns have their plain forms" {
  for form in Form.all { expect_plain_forms(example(form)) }
}

test "the sample castles have their plain forms" {
  for sample in Sample.all { expect_plain_forms(sample.stones()) }
}

test "doodled islands have their plain forms" {
  set_time_limit(120s)
  for seed in 0..doodle_count { expect_plain_forms(doodle(u32(seed))) }
}

test "those islands have each form several times" {
  set_time_limit(120s)
  castles = List.filled_by(doodle_count, seed => Castle.of(doodle(u32(seed))))
  rare = Form.all.filter(form => castles.count(it => it.parts.any(part => part.form == form)) < 5)
  expect rare == []
}

const ward_count = 300

test "islands that are walled into wards have their plain forms" {
  set_time_limit(120s)
  for seed in 0..ward_count { expect_plain_forms(wards(u32(seed))) }
}

test "those wards often have gates that lead to another yard, and gates that open nothing" {
  set_time_limit(120s)
  var joined = 0, closed = 0
  for seed in 0..ward_count {
    blocks = wards(u32(seed)).cells().map(cell => (cell % side, cell / side))
    (island, walled) = (Island.of(blocks), Set.of(shut_in(blocks)))
    by_gates = island.gates
      .flat_map(gate => sides.map(way => moved(gate.opening[0], way)))
      .filter(it => walled.has(it) and island.inside.has(it))
    ways_out =
      by_gates.map(place => island.leads_out(reach(place, all_round, it => island.inside.has(it))))
    joined += Int(ways_out.has(true))
    closed += Int(ways_out.has(false))
  }

  expect joined >= 50 and closed >= 50
}

test "wards with posterns all through their walls have their plain forms" {
  set_time_limit(120s)
  for seed in 0..200 { expect_plain_forms(breached(wards(u32(seed)), seed)) }
}

const citadel_count = 500

test "citadels have their plain forms" {
  set_time_limit(120s)
  for seed in 0..citadel_count { expect_plain_forms(citadel(u32(seed))) }
}

test "those citadels often have each form of thick stone, and yards beside a great gate" {
  set_time_limit(120s)
  castles = List.filled_by(citadel_count, seed => Castle.of(citadel(u32(seed))))
  wanted: List<Form> = [
    :great_gatehouse, :great_tower, :curtain_wall, :forebuilding, :cloister, :keep, :great_hall,
    :stables, :bastion,
  ]
  rare = wanted.filter(form => castles.count(it => it.parts.any(part => part.form == form)) < 10)
  expect rare == []
  gated = castles.count(castle => castle.gates.any(gate => {
    border = gate.opening.cells().flat_map(grid.beside)
    gate.is_great() and border.any(cell => castle.form_at(cell) is some(:bailey | :market))
  }))

  expect gated >= 50
}

test "rubble has its plain forms, however thickly it lies" {
  percent = 5 * each(0..=20)
  expect_plain_forms(CellSet.matching(cell => chance.scramble(cell, percent) % 100 < percent))
}
