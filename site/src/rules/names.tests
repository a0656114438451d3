import ./grid { column, row }
import ./guide
import ./islands { drawn }

fn built(rows: [Text]) -> Castle { Castle.of(CellSet.drawn(rows, left: 2, top: 2)) }

test "walls and turrets are named by the compass" {
  names = part_names(built(["####", "#..#", "#..#", "####"]))
  expect names[..4].join(", ")
    == "North-west turret, North-east turret, South-west turret, South-east turret"
  expect names[4..8].join(", ") == "North rampart, West rampart, East rampart, South rampart"
  expect names[8].ends_with(" courtyard")
}

test "a distant block doesn't change which wall is the north one" {
  names = part_names(built(["####..........#", "#..#", "#..#", "####"]))
  expect names[4..8].join(", ") == "North rampart, West rampart, East rampart, South rampart"
}

test "no two parts share a name, however many there are" {
  dotted = Castle.of(CellSet.matching(cell => column(cell) % 2 == 0 and row(cell) % 2 == 0))
  expect Set.of(part_names(dotted)).size == 121
}

test "a castle takes its rank from its grandest part" {
  expect castle_name(built([])) == "An Empty Island"
  expect castle_name(built(["#"])).ends_with(" Stones")
  expect castle_name(built(["###"])).ends_with(" Wall")
  expect castle_name(built(["###...##", "########", "###"])).ends_with(" Castle")
}

test "a lesser part doesn't rename the castle" {
  expect castle_name(built(["###", "###", "###"])) == castle_name(built(["###..#", "###", "###"]))
}

fn rank_of(form: Form) -> Text {
  castle_name(Castle.of(guide.example(form))).cut(' ').1 else ""
}

test rank_of {
  :palace        => "Palace"
  :keep          => "Castle"
  :cloister      => "Abbey"
  :market        => "Town"
  :bailey        => "Fort"
  :great_hall    => "Manor"
  :orchard       => "Priory"
  :wizards_tower => "Spire"
  :courtyard     => "Court"
  :moat          => "Court"
  :secret_garden => "Court"
  :tiltyard      => "Court"
  :bastion       => "Redoubt"
  :tower         => "Watch"
  :lighthouse    => "Point"
  :windmill      => "Grange"
  :stables       => "Farm"
  :turret        => "Wall"
}

fn name_of(rows: Str) -> Text { castle_name(Castle.of(drawn(rows))) }

test "a wizard's tower is a Spire, in a moat or in a courtyard" {
  expect name_of("###### #....# #.##.# #.##.# #....# ######").ends_with(" Spire")
  expect name_of("######## #......# #......# #..##..# #..##..# #......# #......# ########")
    .ends_with(" Spire")
}

test "a moat is a Court, and adding stables to a Court leaves its name as it was" {
  expect name_of("### #.# #.# #.# #.# #.# #.# ###").ends_with(" Court")
  expect name_of(".###### .#....# .#....# .#....# .#....# .######") == "Elderford Court"
  expect name_of(".###### .#....# ##....# ##....# ##....# .######") == "Elderford Court"
}

test "a Court is named for its plain courtyard, though a moat or a tiltyard lies north of that" {
  expect name_of("######## #......# ######## #...#... #...#... #####...") == "Hartdale Court"
  expect name_of(".###### .#....# ##....# ##....# ##....# .###### .#....# .#....# .######")
    == "Ashbury Court"
}

// Each form's rank and its place from the top, as README.md gives them.
table plain_rank(form: Form) -> (Int, Str) {
  :palace        => (1, "Palace")
  :keep          => (2, "Castle")
  :cloister      => (3, "Abbey")
  :market        => (4, "Town")
  :gatehouse     => (5, "Fort")
  :great_hall    => (6, "Manor")
  :chapel        => (7, "Priory")
  :wizards_tower => (8, "Spire")
  :courtyard or :moat or :secret_garden or :herb_garden or :tiltyard or :orchard => (9, "Court")
  :bastion       => (10, "Redoubt")
  :tower         => (11, "Watch")
  :lighthouse    => (12, "Point")
  :windmill      => (13, "Grange")
  :stables       => (14, "Farm")
  :rampart       => (15, "Wall")
  :turret or :stone_circle or :well or :waystone or :bailey => (16, "Stones")
}

test "whichever two patterns stand side by side, the grandest part gives the rank" {
  set_time_limit(120s)
  for west in Form.all {
    for east in Form.all {
      (left, right) = (guide.example(west), guide.example(east))
      castle =
        Castle.of(CellSet.matching(it => left.has_step(it, 6, 0) or right.has_step(it, -5, 0)))
      (_, rank) = castle.parts.map(part => plain_rank(part.form)).min() else panic("nothing stands")
      expect castle_name(castle).ends_with(" {rank}")
    }
  }
}
