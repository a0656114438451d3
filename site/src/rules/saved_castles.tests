// Saved castles and links hold only stones, so they keep their meaning only while the same stones
// get the same parts and names. These tests pin what the program gives today.
//
// If one fails, your change has renamed people's castles. Unless it was meant to, mend the code.
// If it was, check that only the castles that it's about have changed, put the new answer here, and
// say why in the commit.
import ./castle { Castle }
import ./chance
import ./forms { Form }
import ./grid { CellSet }
import ./guide
import ./islands { breached, citadel, doodle, drawn, walled_up, wards }
import ./listings { name_of, names_in, yards_in }
import ./names { castle_name, part_names }
import ./samples { Sample }

fn name_in_pattern(form: Form) -> Text {
  castle = Castle.of(guide.example(form))
  part_names(castle)[castle.parts.find_where(it => it.form == form) else panic("it isn't there")]
}

test name_in_pattern {
  :gatehouse     => "Middle gatehouse"
  :wizards_tower => "Griffin wizard’s tower"
  :lighthouse    => "Harvest lighthouse"
  :tower         => "Falcon tower"
  :cloister      => "Thistle cloister"
  :palace        => "Falcon palace"
  :keep          => "Griffin keep"
  :great_hall    => "Amber great hall"
  :stables       => "Lantern stables"
  :bastion       => "Heron bastion"
  :chapel        => "Otter chapel"
  :windmill      => "Harvest windmill"
  :turret        => "North-west turret"
  :rampart       => "Middle rampart"
  :stone_circle  => "Badger stone circle"
  :well          => "Heron well"
  :waystone      => "Harvest waystone"
  :moat          => "Amber moat"
  :secret_garden => "Wyvern secret garden"
  :herb_garden   => "Midsummer herb garden"
  :tiltyard      => "Wyvern tiltyard"
  :orchard       => "Falcon orchard"
  :courtyard     => "Falcon courtyard"
  :market        => "Heron market"
  :bailey        => "Lantern bailey"
  :forebuilding  => "Raven forebuilding"
}

test "the forms of thick stone have these names, and each makes a Castle" {
  (rows, names) = each(
    ("### ### ### .##", "Griffin keep, Raven forebuilding"),
    ("###..### ######## ###..###", "Pilgrim great tower, Raven great tower, Middle rampart"),
    ("###...### ######### #########", "Pilgrim great tower, Heron great tower, South curtain wall"),
    ("###..### ###..### ###..###", "Middle great gatehouse"),
  )
  castle = Castle.of(drawn(rows, left: 7, top: 7))
  expect part_names(castle).join(", ") == names and castle_name(castle) == "Saltbury Castle"
}

test "the first castle and the three to visit have these parts and names" {
  expect name_of(samples.starter) == "Ashford Watch"
  expect names_in(samples.starter) == [
    "Otter tower 4",
    "Amber tower 4",
    "South-west turret 1",
    "South-east turret 1",
    "North rampart 7",
    "West rampart 5",
    "East rampart 5",
    "South-west rampart 4",
    "South-east rampart 4",
  ]
  expect names_in(Sample.stronghold.stones()) == [
    "South gatehouse 8+2",
    "Harvest tower 4",
    "Wyvern tower 4",
    "Thistle tower 4",
    "Juniper tower 4",
    "Raven keep 16",
    "Raven great hall 10",
    "Whistling stables 6",
    "Bramble windmill 5",
    "North-east turret 1",
    "East turret 1",
    "North-west rampart 3",
    "North-east rampart 5",
    "North-west rampart II 3",
    "North-east rampart II 5",
    "North rampart 3",
    "East rampart 5",
    "East rampart II 2",
    "South-west rampart 4",
    "South-east rampart 1",
    "South-west rampart II 4",
    "South-east rampart II 3",
    "Magpie well 1",
    "Badger well 1",
    "Whistling courtyard 24",
    "Falcon bailey 101",
  ]
  expect names_in(Sample.abbey.stones()) == [
    "Bramble lighthouse 4",
    "Bramble cloister 48",
    "Pilgrim great hall 10",
    "Whistling chapel 7",
    "Heron windmill 5",
    "West turret 1",
    "South-west turret 1",
    "South turret 1",
    "North-west rampart 8",
    "West rampart 7",
    "South rampart 1",
    "South-west rampart 8",
    "Midsummer stone circle 4",
    "Pilgrim herb garden 16",
    "Wyvern orchard 49",
  ]
  expect names_in(Sample.royal_seat.stones()) == [
    "South-east gatehouse 8+2",
    "South gatehouse 8+2",
    "Wyvern wizard’s tower 4",
    "Magpie tower 4",
    "Pilgrim tower 4",
    "Harvest palace 15",
    "Harvest stables 6",
    "North-west turret 1",
    "North-east turret 1",
    "South-west turret 1",
    "South-east turret 1",
    "West turret 1",
    "South turret 1",
    "East turret 1",
    "South-west turret II 1",
    "South turret II 1",
    "South-east turret II 1",
    "North rampart 14",
    "West rampart 10",
    "East rampart 10",
    "North rampart II 3",
    "West rampart II 2",
    "East rampart II 2",
    "South rampart 3",
    "South-west rampart 7",
    "South-east rampart 6",
    "West rampart III 1",
    "South rampart II 5",
    "South-west rampart II 1",
    "South rampart III 7",
    "South-east rampart II 1",
    "Bramble secret garden 6",
    "Griffin tiltyard 35",
    "Harvest courtyard 101",
    "Ivy market 30",
  ]
}

test "the castles to visit have these names and yards" {
  expect Sample.all.map(it => name_of(it.stones())).join(", ")
    == "Ashholm Castle, Ravenmarch Abbey, Fernmarch Palace"
  expect yards_in(Sample.stronghold.stones()) == "bailey 101, courtyard 24"
  expect yards_in(Sample.abbey.stones()) == "orchard 49, herb_garden 16"
  expect yards_in(Sample.royal_seat.stones())
    == "courtyard 101, secret_garden 6, tiltyard 35, market 30"
}

type Batch = wards_walled_up | citadels_walled_up | wards_breached | doodles

fn island(batch: Batch, seed: Int) -> CellSet {
  match batch {
    :wards_walled_up => walled_up(wards(u32(seed)))
    :citadels_walled_up => walled_up(citadel(u32(seed)))
    :wards_breached => breached(wards(u32(seed)), seed)
    :doodles => doodle(u32(seed))
  }
}

// In a castle with a gate or a postern, the compass names are left to the model in compass.tests.
fn pinned_names(castle: Castle) -> List<Text> {
  has_door = not castle.gates.is_empty() or castle.parts.any(part => part.form == :postern)
  part_names(castle).map(name => {
    is_bearing = ["North", "South", "East", "West", "Middle"].any(word => name.starts_with(word))
    if has_door and is_bearing { "" } else { name }
  })
}

// A number that depends on the name of each of 200 castles, and on the form, the cells and the
// pinned name of each of their parts.
fn fingerprint(batch: Batch) -> Int {
  var sum = 0
  for seed in 0..200 {
    castle = Castle.of(island(batch, seed))
    for byte in "{castle_name(castle)} {pinned_names(castle).join(", ")}".bytes {
      sum = chance.scramble(sum, byte)
    }

    for i, part in castle.parts {
      sum = chance.scramble(sum, part.form.salt)
      for cell in part.cells { sum = chance.scramble(sum + i, cell) }
    }
  }

  sum
}

// To see which castles your change has renamed, and how, run this with the batch that failed:
//
//     stet eval site/src/rules/saved_castles.tests --since HEAD \
//       'stones = island(:doodles, each(0..200)); (name_of(stones), names_in(stones))'
//
// A change to islands.tests, or to a pattern in guide.stet, draws other islands and so changes
// these numbers too. Make such a change in a commit of its own.
test fingerprint {
  :wards_walled_up    => 878461636
  :citadels_walled_up => 1087815314
  :wards_breached     => 4228803975
  :doodles            => 3087055233
}
