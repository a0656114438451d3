import ./grid { column, row }
import ./guide
import ./islands { drawn, thick_walls }
import ./listings { name_of, names_in, rank_of }
import ./samples { Sample }

test "walls and turrets are named by the compass" {
  names = part_names(Castle.of(drawn("#### #..# #..# ####")))
  expect names[..4].join(", ")
    == "North-west turret, North-east turret, South-west turret, South-east turret"
  expect names[4..8].join(", ") == "North rampart, West rampart, East rampart, South rampart"
  expect names[8].ends_with(" courtyard")
}

test "a distant block doesn't change which wall is the north one" {
  names = part_names(Castle.of(drawn("####..........# #..# #..# ####")))
  expect names[4..8].join(", ") == "North rampart, West rampart, East rampart, South rampart"
}

test "no two parts share a name, however many there are" {
  dotted = Castle.of(CellSet.matching(cell => column(cell) % 2 == 0 and row(cell) % 2 == 0))
  expect Set.of(part_names(dotted)).size == 121
}

test "a castle takes its rank from its grandest part" {
  expect name_of(drawn("")) == "An Empty Island"
  expect rank_of(drawn("#")) == "Stones"
  expect rank_of(drawn("###")) == "Wall"
  expect rank_of(drawn("###...## ######## ###")) == "Castle"
}

test "a lesser part doesn't rename the castle" {
  expect name_of(drawn("### ### ###")) == name_of(drawn("###..# ### ###"))
}

fn rank_of_pattern(form: Form) -> Text { rank_of(guide.example(form)) }

test rank_of_pattern {
  :palace          => "Palace"
  :keep            => "Castle"
  :great_gatehouse => "Castle"
  :great_tower     => "Castle"
  :curtain_wall    => "Castle"
  :cloister        => "Abbey"
  :market          => "Town"
  :bailey          => "Fort"
  :great_hall      => "Manor"
  :orchard         => "Priory"
  :wizards_tower   => "Spire"
  :courtyard       => "Court"
  :moat            => "Court"
  :secret_garden   => "Court"
  :tiltyard        => "Court"
  :bastion         => "Redoubt"
  :tower           => "Watch"
  :lighthouse      => "Point"
  :windmill        => "Grange"
  :stables         => "Farm"
  :turret          => "Wall"
}

test "a wizard's tower is a Spire, in a moat or in a courtyard" {
  expect rank_of(drawn("###### #....# #.##.# #.##.# #....# ######")) == "Spire"
  expect rank_of(drawn("######## #......# #......# #..##..# #..##..# #......# #......# ########"))
    == "Spire"
}

test "a moat is a Court, and adding stables to a Court leaves its name as it was" {
  expect rank_of(drawn("### #.# #.# #.# #.# #.# #.# ###")) == "Court"
  expect name_of(drawn(".###### .#....# .#....# .#....# .#....# .######")) == "Elderford Court"
  expect name_of(drawn(".###### .#....# ##....# ##....# ##....# .######")) == "Elderford Court"
}

test "a Court is named for its plain courtyard, though a moat or a tiltyard lies north of that" {
  expect name_of(drawn("######## #......# ######## #...#... #...#... #####...")) == "Hartdale Court"
  expect name_of(drawn(".###### .#....# ##....# ##....# ##....# .###### .#....# .#....# .######"))
    == "Ashbury Court"
}

// Each form's rank and its place from the top, as README.md gives them.
table plain_rank(form: Form) -> (Int, Str) {
  :palace        => (1, "Palace")
  :keep or :great_gatehouse or :great_tower or :curtain_wall => (2, "Castle")
  :cloister      => (3, "Abbey")
  :market        => (4, "Town")
  :gatehouse     => (5, "Fort")
  :great_hall    => (6, "Manor")
  :chapel        => (7, "Priory")
  :wizards_tower => (8, "Spire")
  :courtyard or :moat or :secret_garden or :herb_garden or :tiltyard or :orchard => (9, "Court")
  :bastion       => (10, "Redoubt")
  :tower         => (11, "Watch")
  :lighthouse    => (12, "Point")
  :windmill      => (13, "Grange")
  :stables       => (14, "Farm")
  :rampart       => (15, "Wall")
  :turret or :postern or :stone_circle or :well or :waystone or :bailey or :forebuilding => (16, "Stones")
}

test "whichever two patterns stand side by side, the grandest part gives the rank" {
  set_time_limit(120s)
  for west in Form.all {
    for east in Form.all {
      (left, right) = (guide.example(west), guide.example(east))
      castle =
        Castle.of(CellSet.matching(it => left.has_step(it, 6, 0) or right.has_step(it, -5, 0)))
      (_, rank) = castle.parts.map(part => plain_rank(part.form)).min() else panic("nothing stands")
      expect castle_name(castle).ends_with(" {rank}")
    }
  }
}

fn name_in_pattern(form: Form) -> Text {
  castle = Castle.of(guide.example(form))
  part_names(castle)[castle.parts.find_where(it => it.form == form) else panic("it isn't there")]
}

// People have saved castles with these names, so a new form mustn't change them.
test name_in_pattern {
  :gatehouse     => "Middle gatehouse"
  :wizards_tower => "Griffin wizard’s tower"
  :lighthouse    => "Harvest lighthouse"
  :tower         => "Falcon tower"
  :cloister      => "Thistle cloister"
  :palace        => "Falcon palace"
  :keep          => "Griffin keep"
  :great_hall    => "Amber great hall"
  :stables       => "Lantern stables"
  :bastion       => "Heron bastion"
  :chapel        => "Otter chapel"
  :windmill      => "Harvest windmill"
  :turret        => "North-west turret"
  :rampart       => "Middle rampart"
  :stone_circle  => "Badger stone circle"
  :well          => "Heron well"
  :waystone      => "Harvest waystone"
  :moat          => "Amber moat"
  :secret_garden => "Wyvern secret garden"
  :herb_garden   => "Midsummer herb garden"
  :tiltyard      => "Wyvern tiltyard"
  :orchard       => "Falcon orchard"
  :courtyard     => "Falcon courtyard"
  :market        => "Heron market"
  :bailey        => "Lantern bailey"
}

test "the first castle and the three to visit have these parts and names" {
  expect name_of(samples.starter) == "Ashford Watch"
  expect names_in(samples.starter) == [
    "Otter tower 4",
    "Amber tower 4",
    "South-west turret 1",
    "South-east turret 1",
    "North rampart 7",
    "West rampart 5",
    "East rampart 5",
    "South-west rampart 4",
    "South-east rampart 4",
  ]
  expect names_in(Sample.stronghold.stones()) == [
    "South gatehouse 8+2",
    "Harvest tower 4",
    "Wyvern tower 4",
    "Thistle tower 4",
    "Juniper tower 4",
    "Raven keep 16",
    "Raven great hall 10",
    "Whistling stables 6",
    "Bramble windmill 5",
    "North-east turret 1",
    "East turret 1",
    "North-west rampart 3",
    "North-east rampart 5",
    "North-west rampart II 3",
    "North-east rampart II 5",
    "North rampart 3",
    "East rampart 5",
    "East rampart II 2",
    "South-west rampart 4",
    "South-east rampart 1",
    "South-west rampart II 4",
    "South-east rampart II 3",
    "Magpie well 1",
    "Badger well 1",
    "Whistling courtyard 24",
    "Falcon bailey 101",
  ]
  expect names_in(Sample.abbey.stones()) == [
    "Bramble lighthouse 4",
    "Bramble cloister 48",
    "Pilgrim great hall 10",
    "Whistling chapel 7",
    "Heron windmill 5",
    "West turret 1",
    "South-west turret 1",
    "South turret 1",
    "North-west rampart 8",
    "West rampart 7",
    "South rampart 1",
    "South-west rampart 8",
    "Midsummer stone circle 4",
    "Pilgrim herb garden 16",
    "Wyvern orchard 49",
  ]
  expect names_in(Sample.royal_seat.stones()) == [
    "South-east gatehouse 8+2",
    "South gatehouse 8+2",
    "Wyvern wizard’s tower 4",
    "Magpie tower 4",
    "Pilgrim tower 4",
    "Harvest palace 15",
    "Harvest stables 6",
    "North-west turret 1",
    "North-east turret 1",
    "South-west turret 1",
    "South-east turret 1",
    "West turret 1",
    "South turret 1",
    "East turret 1",
    "South-west turret II 1",
    "South turret II 1",
    "South-east turret II 1",
    "North rampart 14",
    "West rampart 10",
    "East rampart 10",
    "North rampart II 3",
    "West rampart II 2",
    "East rampart II 2",
    "South rampart 3",
    "South-west rampart 7",
    "South-east rampart 6",
    "West rampart III 1",
    "South rampart II 5",
    "South-west rampart II 1",
    "South rampart III 7",
    "South-east rampart II 1",
    "Bramble secret garden 6",
    "Griffin tiltyard 35",
    "Harvest courtyard 101",
    "Ivy market 30",
  ]
}

test "great gatehouses and curtain walls are named by the compass, and the others as towers are" {
  expect names_in(drawn(thick_walls))[..10] == [
    "South great gatehouse 18+3",
    "Bramble great tower 9",
    "Lantern great tower 9",
    "Juniper great tower 9",
    "Lantern great tower II 9",
    "North curtain wall 22",
    "West curtain wall 6",
    "East curtain wall 6",
    "South-west curtain wall 4",
    "South-east curtain wall 4",
  ]
  expect epithets.any(it => name_in_pattern(:forebuilding) == "{it} forebuilding")
}

test "the forms of thick stone have these names, and each makes a Castle" {
  (rows, names) = each(
    ("### ### ### .##", "Griffin keep, Raven forebuilding"),
    ("###..### ######## ###..###", "Pilgrim great tower, Raven great tower, Middle rampart"),
    ("###...### ######### #########", "Pilgrim great tower, Heron great tower, South curtain wall"),
    ("###..### ###..### ###..###", "Middle great gatehouse"),
  )
  castle = Castle.of(drawn(rows, left: 7, top: 7))
  expect part_names(castle).join(", ") == names and castle_name(castle) == "Saltbury Castle"
}

fn seat_of(rows: Str) -> Form? {
  castle = Castle.of(drawn(rows))
  castle.parts.first_where(part => castle_name(castle) == "{place_name(part)} Castle")?.form
}

test "a Castle is named for its keep, or else its great gatehouse, great tower or curtain wall" {
  wall = "########### ########### ##......... ##......... . "
  towers = wall + "###.### ####### ###.### . "
  expect seat_of(wall) == Form.curtain_wall and seat_of(towers) == Form.great_tower
  expect seat_of(towers + "###.### ".repeat(3)) == Form.great_gatehouse
  expect seat_of(towers + "###.### ".repeat(3) + ". " + "..#### ".repeat(3)) == Form.keep
}

fn posterns_in(rows: Str) -> Text {
  part_names(Castle.of(drawn(rows))).filter(name => name.contains(" postern")).join(", ")
}

test posterns_in {
  "###.### #.....# #.....# #.....# ###.### .##.##." => "North postern"
  "###.### #.....# #.....# ....... #.....# #.....# ###.### .##.##." => "North postern, West postern, East postern"
  ".##.##. ###.### #.....# #.....# ......# #.....# #.....# ###.### .##.##." => "West postern"
  "##.##"         => "Middle postern"
  "##.##.##"      => "West postern, East postern"
  "##.## . ##.##" => "Middle postern, Middle postern II"
}

test "a distant block doesn't change which postern is the north one" {
  expect posterns_in("##.##..........# #...# #####") == "North postern"
}
