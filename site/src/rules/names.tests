// The castle's name and rank, and the numerals. compass.tests has the names that go by the compass.
import ./grid { column, row }
import ./guide
import ./islands { drawn }
import ./listings { name_of, rank_of }

test "no two parts share a name, however many there are" {
  dotted = Castle.of(CellSet.matching(cell => column(cell) % 2 == 0 and row(cell) % 2 == 0))
  expect Set.of(part_names(dotted)).size == 121
}

test "a castle takes its rank from its grandest part" {
  expect name_of(drawn("")) == "An Empty Island"
  expect rank_of(drawn("#")) == "Stones"
  expect rank_of(drawn("###")) == "Wall"
  expect rank_of(drawn("###...## ######## ###")) == "Castle"
}

test "a lesser part doesn't rename the castle" {
  expect name_of(drawn("### ### ###")) == name_of(drawn("###..# ### ###"))
}

fn rank_of_pattern(form: Form) -> Text { rank_of(guide.example(form)) }

test rank_of_pattern {
  :palace          => "Palace"
  :keep            => "Castle"
  :great_gatehouse => "Castle"
  :great_tower     => "Castle"
  :curtain_wall    => "Castle"
  :cloister        => "Abbey"
  :market          => "Town"
  :bailey          => "Fort"
  :great_hall      => "Manor"
  :orchard         => "Priory"
  :wizards_tower   => "Spire"
  :courtyard       => "Court"
  :moat            => "Court"
  :secret_garden   => "Court"
  :tiltyard        => "Court"
  :bastion         => "Redoubt"
  :tower           => "Watch"
  :lighthouse      => "Point"
  :windmill        => "Grange"
  :stables         => "Farm"
  :turret          => "Wall"
}

test "a wizard's tower is a Spire, in a moat or in a courtyard" {
  expect rank_of(drawn("###### #....# #.##.# #.##.# #....# ######")) == "Spire"
  expect rank_of(drawn("######## #......# #......# #..##..# #..##..# #......# #......# ########"))
    == "Spire"
}

test "a moat is a Court, and adding stables to a Court leaves its name as it was" {
  expect rank_of(drawn("### #.# #.# #.# #.# #.# #.# ###")) == "Court"
  expect name_of(drawn(".###### .#....# .#....# .#....# .#....# .######")) == "Elderford Court"
  expect name_of(drawn(".###### .#....# ##....# ##....# ##....# .######")) == "Elderford Court"
}

test "a Court is named for its plain courtyard, though a moat or a tiltyard lies north of that" {
  expect name_of(drawn("######## #......# ######## #...#... #...#... #####...")) == "Hartdale Court"
  expect name_of(drawn(".###### .#....# ##....# ##....# ##....# .###### .#....# .#....# .######"))
    == "Ashbury Court"
}

// Each form's rank and its place from the top, as README.md gives them.
table plain_rank(form: Form) -> (Int, Str) {
  :palace        => (1, "Palace")
  :keep or :great_gatehouse or :great_tower or :curtain_wall => (2, "Castle")
  :cloister      => (3, "Abbey")
  :market        => (4, "Town")
  :gatehouse     => (5, "Fort")
  :great_hall    => (6, "Manor")
  :chapel        => (7, "Priory")
  :wizards_tower => (8, "Spire")
  :courtyard or :moat or :secret_garden or :herb_garden or :tiltyard or :orchard => (9, "Court")
  :bastion       => (10, "Redoubt")
  :tower         => (11, "Watch")
  :lighthouse    => (12, "Point")
  :windmill      => (13, "Grange")
  :stables       => (14, "Farm")
  :rampart       => (15, "Wall")
  :turret or :postern or :stone_circle or :well or :waystone or :bailey or :forebuilding => (16, "Stones")
}

test "whichever two patterns stand side by side, the grandest part gives the rank" {
  set_time_limit(120s)
  for west in Form.all {
    for east in Form.all {
      (left, right) = (guide.example(west), guide.example(east))
      castle =
        Castle.of(CellSet.matching(it => left.has_step(it, 6, 0) or right.has_step(it, -5, 0)))
      (_, rank) = castle.parts.map(part => plain_rank(part.form)).min() else panic("nothing stands")
      expect castle_name(castle).ends_with(" {rank}")
    }
  }
}

fn seat_of(rows: Str) -> Form? {
  castle = Castle.of(drawn(rows))
  castle.parts.first_where(part => castle_name(castle) == "{place_name(part)} Castle")?.form
}

test "a Castle is named for its keep, or else its great gatehouse, great tower or curtain wall" {
  wall = "########### ########### ##......... ##......... . "
  towers = wall + "###.### ####### ###.### . "
  expect seat_of(wall) == Form.curtain_wall and seat_of(towers) == Form.great_tower
  expect seat_of(towers + "###.### ".repeat(3)) == Form.great_gatehouse
  expect seat_of(towers + "###.### ".repeat(3) + ". " + "..#### ".repeat(3)) == Form.keep
}
