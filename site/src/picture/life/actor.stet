// Anything that moves. Where it is depends only on the time, so there's no state to keep.
import ../../rules/chance { between, one_of }
import ../camera { Camera, Spot }
import ../color { crimson, gold, hex, slate }
import ../sketch { Mark }
import ./animals
import ./fixtures
import ./people { Calling }
import ./puppet { Puppet }

pub type Figure =
  | person(Calling)
  | knight
  | horse
  | sheep
  | hen
  | swan
  | dove
  | flag
  | smoke
  | spray
  | sparks
  | sails
  | beam
  | ripple
  | boat

// An actor goes to and fro along its route, and rests at each end.
pub data Actor {
  figure: Figure,
  route: List<Spot>,
  seed: Int,
  forward: F64 = 0.0,  // It keeps this far toward the viewer, as on the near side of a balcony.
} where route.size > 0

pub data Pose { place: Spot, marks: List<Mark> }

const rest_seconds = 2.5

table speed(figure: Figure) -> F64 {
  :knight                   => 1.8
  :sheep or :swan or :horse => 0.2
  else                      => 0.4
}

pub fn Actor.place_at(self, time: F64) -> Spot {
  length = F64(@route.size - 1)
  leg = length / speed(@figure) + rest_seconds
  clock = (time + between(0.0, 2.0 * leg, @seed, 0)).floor_mod(2.0 * leg)
  walked = min(clock.floor_mod(leg) * speed(@figure), length)
  along = if clock < leg { walked } else { length - walked }
  passed = along.floor().to_int_clamped(0, @route.size - 1)
  (from, to) = (@route[passed], @route[min(passed + 1, @route.size - 1)])
  from + (to - from) * (along - F64(passed))
}

pub fn Actor.pose(self, camera: Camera, time: F64) -> Pose {
  here = @place_at(time)
  moved = camera.project(@place_at(time + 0.05)) - camera.project(here)
  place = here + (camera.nearer() * @forward).at(0.0)
  own_time = time + between(0.0, 60.0, @seed, 1)
  var puppet = Puppet {
    camera,
    feet: camera.project(place),
    facing: if moved.x < 0.0 { -1.0 } else { 1.0 },
    time: own_time,
    stride: if moved.length() == 0.0 { 0.0 } else { (own_time * 8.0).sin() },
  }

  draw(edit puppet, @figure, @seed)
  Pose { place, marks: take puppet.marks }
}

fn draw(edit puppet: Puppet, figure: Figure, seed: Int) {
  match figure {
    :person(calling) => people.person(edit puppet, calling)
    :knight => animals.knight(edit puppet, one_of([crimson, slate], seed, 2))
    :horse => animals.horse(edit puppet, hex(one_of([0x9a5b32, 0xd9d2c4, 0x5d4636], seed, 2)))
    :sheep => animals.sheep(edit puppet)
    :hen => animals.hen(edit puppet)
    :swan => animals.swan(edit puppet)
    :dove => animals.dove(edit puppet)
    :flag => fixtures.flag(edit puppet, one_of([crimson, gold], seed, 2))
    :smoke => fixtures.smoke(edit puppet)
    :spray => fixtures.spray(edit puppet)
    :sparks => fixtures.sparks(edit puppet)
    :sails => fixtures.sails(edit puppet)
    :beam => fixtures.beam(edit puppet)
    :ripple => fixtures.ripple(edit puppet)
    :boat => fixtures.boat(edit puppet)
  }
}
