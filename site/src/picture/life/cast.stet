// Decides who lives where. Like the names, that depends on nothing but the stones.
import ../../rules/castle { Castle, Part }
import ../../rules/chance { between, one_of, scramble }
import ../../rules/forms { Form }
import ../../rules/grid { Cell, CellSet, beside, cell_count }
import ../art/defenses
import ../art/houses
import ../art/island { sea_level }
import ../art/keeps
import ../art/stones
import ../art/towers
import ../art/yards { ornament }
import ../camera { Spot, heading, middle, point }
import ../pieces { Piece, cell_center, cut }
import ./actor { Actor, Figure }

const longest_route = 6

// Any further forward in their cell, and someone would be painted over a wall that's in the next.
const elbow_room = 0.24

// These are the cells with no building on them, and those of them that have no ornament either.
type Ground { open: CellSet, clear: CellSet }

pub fn cast_of(castle: Castle, pieces: [Piece]) -> List<Actor> {
  ground = Ground.of(castle, pieces)
  pieces.flat_map(stationed) + castle.parts.flat_map(part => walkers(part, castle, ground))
}

fn Ground.of(castle: Castle, pieces: [Piece]) -> Ground {
  blocked = CellSet.of(
    pieces
      .filter(piece => piece.form != :moat and ornament(piece, castle) is not none)
      .map(piece => piece.corner())
  )
  open = CellSet.matching(cell => castle.form_at(cell)?.is_yard() else true)
  Ground { open, clear: CellSet.matching(cell => open.has(cell) and not blocked.has(cell)) }
}

// Those who stay on a piece, each with its height and how far forward it stands.
fn stations(piece: Piece) -> List<(Figure, F64, F64)> {
  match piece.form {
    :great_tower => [
      (:person(:constable), towers.great_gallery_height, piece.length() / 2.0 - 0.3),
      (:flag, towers.great_tower_peak, 0.0),
    ]
    :tower => [(:person(:archer), towers.gallery_height, 0.66), (:flag, towers.tower_peak, 0.0)]
    :great_gatehouse => [(:flag, defenses.great_gate_peak, 0.0)]
    :gatehouse => [(:flag, defenses.gate_height + 1.25, 0.0)]
    :wizards_tower => [(:person(:wizard), towers.balcony_height, 0.78), (:sparks, 4.4, 0.0)]
    :lighthouse => [(:person(:keeper), towers.balcony_height, 0.66), (:beam, 3.4, 0.0)]
    :keep => [(:flag, keeps.lookout_height, -0.35), (:person(:king), keeps.lookout_height, 0.2)]
    :palace => [(:flag, keeps.palace_peak, 0.0), (:person(:queen), keeps.palace_height, 0.95)]
    :great_hall => [(:smoke, houses.chimney_height, 0.0)]
    :windmill => [(:sails, houses.axle_height, 0.45)]
    :courtyard | :secret_garden => [(:spray, 0.6, 0.0)]
    else => []
  }
}

fn stationed(piece: Piece) -> List<Actor> {
  if piece.is_wing { return [] }
  stations(piece).map(((figure, z, forward)) => Actor {
    figure,
    route: [piece.center().at(z)],
    seed: piece.corner(),
    forward,
  })
}

// Those who go about a part. A small part has only the first few.
fn household(form: Form) -> List<Figure> {
  match form {
    :great_tower | :tower | :wizards_tower | :lighthouse => []
    :rampart | :gatehouse | :keep => [:person(:sentry)]
    :great_gatehouse => [:person(:porter), :person(:sentry)]
    :turret => [:dove]
    :postern => [:person(:turnkey)]
    :curtain_wall => [:person(:watchman)]
    :bastion => [:person(:gunner)]
    :palace => [:person(:page), :person(:lady)]
    :forebuilding => [:person(:steward)]
    :great_hall => [:person(:cook), :person(:page)]
    :stables => [:horse, :person(:farmhand)]
    :cloister | :chapel | :herb_garden => [:person(:monk)]
    :windmill | :well | :orchard => [:person(:farmhand), :hen]
    :stone_circle => [:person(:druid)]
    :waystone => [:person(:mason)]
    :moat => [:swan]
    :secret_garden | :courtyard => [:person(:lady), :person(:page), :hen, :person(:cook)]
    :tiltyard => [:knight, :knight, :person(:page), :person(:lady)]
    :market => [:person(:merchant), :person(:farmhand), :person(:lady), :hen]
    :bailey => [:hen, :person(:farmhand), :person(:sentry), :sheep, :person(:archer)]
  }
}

fn walkers(part: Part, castle: Castle, ground: Ground) -> List<Actor> {
  figures = household(part.form)
  if figures.is_empty() { return [] }
  (cells, z) = haunt(part, castle, ground.clear)
  if cells.is_empty() {
    // Ornaments leave no room to walk, so just one of the household stands in front of one.
    cell = haunt(part, castle, ground.open).0.first() else return on_the_roof(part, castle)
    return [
      Actor {
        figure: figures[0],
        route: [cell_center(cell).at(z)],
        seed: cell,
        forward: elbow_room,
      },
    ]
  }

  beat = CellSet.of(cells)
  List.filled_by(min(1 + part.cells.size / 8, 8), i => {
    seed = scramble(part.cells[0], i)
    Actor {
      figure: figures[i % figures.size],
      route: route(one_of(cells, seed, 3), beat, seed, z),
      seed,
    }
  })
}

// With nothing beside a building but moat, stone and gateways, one of its people is on the roof.
fn on_the_roof(part: Part, castle: Castle) -> List<Actor> {
  // The roof of a thick building is highest where its first four blocks meet.
  crest = cell_center(part.cells[0]) + point(0.5, 0.5)
  last_block = cell_center(part.cells[part.cells.size - 1])
  (place, forward) = match part.form {
    :keep | :palace => return []  // The king or the queen is always there.
    :great_gatehouse => {
      tower = cut(part, castle)[0]
      (tower.center().at(defenses.great_gate_height), tower.length() / 2.0 - 0.15)
    }
    :gatehouse => (crest.at(defenses.gate_height), 0.85)
    :forebuilding => {
      slope = houses.lean_to(part.cells[0], castle)
      (cell_center(part.cells[0]).at(slope.sum(corner => corner.z) / 4.0), 0.0)
    }
    :great_hall => (crest.at(houses.hall_ridge), 0.0)
    :stables => (crest.at(houses.stables_ridge), 0.0)
    :cloister => (crest.at(houses.cloister_ridge), 0.0)
    :chapel => (last_block.at(houses.chapel_ridge), 0.0)
    :windmill => (last_block.at(houses.shed_ridge), 0.0)
    :postern => (last_block.at(defenses.postern_ridge), 0.0)
    :stone_circle => (last_block.at(stones.standing_height), 0.0)
    :well => (last_block.at(stones.well_ridge), 0.0)
    else => panic("this form always has somewhere to stand")
  }

  figure = household(part.form).first_where(it => it is :person(_)) else panic("nobody can climb")
  [Actor { figure, route: [place], seed: part.cells[0], forward }]
}

// The cells that a part's household keeps to, and their height.
fn haunt(part: Part, castle: Castle, clear: CellSet) -> (List<Cell>, F64) {
  if part.form.is_yard() { return (part.cells.filter(cell => clear.has(cell)), 0.0) }
  match part.form {
    :rampart => (part.cells, defenses.rampart_height)
    :curtain_wall => (part.cells, defenses.curtain_height)
    :bastion => (part.cells.filter(cell => not defenses.has_cannon(cell)), defenses.bastion_height)
    :turret => (part.cells, defenses.turret_peak)
    else => (
      part.cells.flat_map(beside)
        .filter(cell => clear.has(cell) and castle.form_at(cell) != Form.moat),
      0.0,
    )
  }
}

// A route goes straight on while it can, and never crosses itself.
fn route(start: Cell, ground: CellSet, seed: Int, z: F64) -> List<Spot> {
  var cells: List<Cell> = [start]
  var before = start, here = start
  while cells.size < longest_route {
    choices = beside(here).filter(cell => ground.has(cell) and not cells.has(cell))
    if choices.is_empty() { break }
    next =
      choices.first_where(cell => cell - here == here - before) else one_of(choices, seed, here)
    before = here
    here = next
    cells.push(next)
  }

  cells.map(cell => cell_center(cell).at(z))
}

// The sheep in the open country, and what moves on the sea.
pub fn wildlife(castle: Castle) -> List<Actor> {
  pasture = CellSet.matching(cell => castle.form_at(cell) is none)
  var actors = List<Actor>()
  for seed in 0..7 {
    start = scramble(seed, 9) % cell_count
    if pasture.has(start) {
      actors.push(Actor { figure: :sheep, route: route(start, pasture, seed, 0.0), seed })
    }
  }

  for seed in 0..36 {
    place = middle + heading(F64(seed) * 2.4) * between(19.0, 26.0, seed, 9)
    actors.push(Actor { figure: :ripple, route: [place.at(sea_level)], seed })
  }

  voyage = List.filled_by(12, i => point(6.0 + F64(i), -5.0).at(sea_level))
  actors + [Actor { figure: :boat, route: voyage, seed: 1 }]
}
