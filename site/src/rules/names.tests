import ./grid { column, row }
import ./guide

fn built(rows: [Text]) -> Castle { Castle.of(CellSet.drawn(rows, left: 2, top: 2)) }

test "walls and turrets are named by the compass" {
  names = part_names(built(["####", "#..#", "#..#", "####"]))
  expect names[..4].join(", ")
    == "North-west turret, North-east turret, South-west turret, South-east turret"
  expect names[4..8].join(", ") == "North rampart, West rampart, East rampart, South rampart"
  expect names[8].ends_with(" courtyard")
}

test "a distant block doesn't change which wall is the north one" {
  names = part_names(built(["####..........#", "#..#", "#..#", "####"]))
  expect names[4..8].join(", ") == "North rampart, West rampart, East rampart, South rampart"
}

test "no two parts share a name, however many there are" {
  dotted = Castle.of(CellSet.matching(cell => column(cell) % 2 == 0 and row(cell) % 2 == 0))
  expect Set.of(part_names(dotted)).size == 121
}

test "a castle takes its rank from its grandest part" {
  expect castle_name(built([])) == "An Empty Island"
  expect castle_name(built(["#"])).ends_with(" Stones")
  expect castle_name(built(["###"])).ends_with(" Wall")
  expect castle_name(built(["###...##", "########", "###"])).ends_with(" Castle")
}

test "a lesser part doesn't rename the castle" {
  expect castle_name(built(["###", "###", "###"])) == castle_name(built(["###..#", "###", "###"]))
}

fn rank_of(form: Form) -> Text {
  castle_name(Castle.of(guide.example(form))).cut(' ').1 else ""
}

test rank_of {
  :palace     => "Palace"
  :keep       => "Castle"
  :cloister   => "Abbey"
  :market     => "Town"
  :bailey     => "Fort"
  :great_hall => "Manor"
  :orchard    => "Priory"
  :courtyard  => "Court"
  :bastion    => "Redoubt"
  :tower      => "Watch"
  :lighthouse => "Point"
  :windmill   => "Grange"
  :tiltyard   => "Farm"
  :turret     => "Wall"
}
