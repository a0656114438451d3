// What the guidebook says about each form.
import ./castle { Castle }
import ./forms { Form }
import ./grid { CellSet }

// The order of the guidebook's pages, from the easiest form to the hardest.
pub const chapters: List<Form> = [
  :waystone, :courtyard, :rampart, :tower, :gatehouse, :turret, :keep, :bailey, :well, :stables,
  :great_hall, :bastion, :windmill, :chapel, :stone_circle, :cloister, :herb_garden, :lighthouse,
  :moat, :wizards_tower, :tiltyard, :market, :orchard, :secret_garden, :palace, :forebuilding,
  :great_tower, :curtain_wall, :great_gatehouse, :postern,
]

pub table hint(form: Form) -> Str {
  :waystone        => "One block, all by itself."
  :courtyard       => "Close a ring of wall, corners and all."
  :rampart         => "Lay a thin run of blocks, side by side."
  :tower           => "Four blocks in a square will reach for the sky."
  :gatehouse       => "Stand two towers level, one or two squares apart."
  :turret          => "Turn a corner, with two blocks along each arm."
  :keep            => "A king needs solid stone, three blocks by three, and no rival joined to it."
  :bailey          => "Ring some ground so that the only way in is a gate."
  :well            => "Leave one block alone in a yard."
  :stables         => "Two blocks by three will house four legs."
  :great_hall      => "A feast needs a room two blocks wide and four or more long."
  :bastion         => "Build two blocks thick, in a shape that’s no rectangle and at most ten across."
  :windmill        => "Five blocks in a plus sign will catch the wind."
  :chapel          => "Make a plus sign, and lengthen one arm."
  :stone_circle    => "Set four lone blocks round one empty square."
  :cloister        => "Ring 36 squares or fewer with a wall that’s two blocks thick."
  :herb_garden     => "Something grows inside a cloister."
  :lighthouse      => "Stand a tower alone at the island’s very edge."
  :moat            => "Wall in a channel, one square wide and six or more long."
  :wizards_tower   => "Stand a tower in a yard, clear of every wall."
  :tiltyard        => "Give a courtyard some horses for neighbors."
  :market          => "Where a bailey has two gates, traders pass through."
  :orchard         => "Wall in a chapel, and see what takes root."
  :secret_garden   => "Close a ring within a ring, and don’t let them touch."
  :palace          => "Stand a keep in a yard, clear of every wall."
  :forebuilding    => "Add a porch to a keep: two blocks, side by side against its wall."
  :great_tower     => "Join two squares of stone, each three blocks by three, with a wall."
  :curtain_wall    => "Run a wall two blocks thick from a great tower, or bend one that’s eleven long."
  :great_gatehouse => "Stand two three-by-three squares level, one to three squares apart."
  :postern         => "Leave a gap of one square in a thin, straight wall, with two blocks each side."
}

pub table lore(form: Form) -> Str {
  :waystone        => "A mason squares it off, and waits for more."
  :courtyard       => "Walled all round, and quiet enough for a fountain."
  :rampart         => "Sentries pace it in all weathers."
  :tower           => "An archer watches the sea from its gallery."
  :gatehouse       => "Its guard lets in anyone with a good story."
  :turret          => "It guards a corner, but mostly it houses doves."
  :keep            => "The king surveys his realm, which doesn’t take long."
  :bailey          => "Hens, hay and tents, all safe behind the gate."
  :well            => "Sweet water, and all the gossip."
  :stables         => "Warm thatch over the best horse on the island."
  :great_hall      => "The cook never lets the fire go out."
  :bastion         => "Its cannons have only ever been fired on birthdays."
  :windmill        => "Every loaf in the castle starts here."
  :chapel          => "Its bell rings the hours, more or less."
  :stone_circle    => "The druid says that it was here first."
  :cloister        => "Monks walk its arches, round and round."
  :herb_garden     => "Sage, rue and lavender, for whatever ails you."
  :lighthouse      => "Its keeper has never lost a ship."
  :moat            => "The swan is fiercer than the sentries."
  :wizards_tower   => "Nobody asks about the lights."
  :tiltyard        => "Knights charge up and down it, and seldom meet."
  :market          => "In by one gate, and out by the other a little poorer."
  :orchard         => "The apples are the monks’, and the windfalls the hens’."
  :secret_garden   => "It has no door, yet someone prunes the roses."
  :palace          => "With others to guard it, it can afford a golden dome."
  :forebuilding    => "The steward has everyone wipe their feet."
  :great_tower     => "The constable has counted its stairs, and wishes there were fewer."
  :curtain_wall    => "Two watchmen can pass on its walk, and always stop to talk."
  :great_gatehouse => "Two portcullises, and a porter who has heard every story."
  :postern         => "The turnkey keeps it locked, and can seldom find the key."
}

// A drawing that makes the form, with a space between its rows.
table pattern(form: Form) -> Str {
  :waystone                 => "#"
  :courtyard                => "###### #....# #....# #....# ######"
  :rampart                  => "####"
  :tower                    => "## ##"
  :gatehouse                => "##.## ##.##"
  :turret                   => "### #.. #.."
  :keep                     => "### ### ###"
  :bailey                   => "####### #.....# #.....# #.....# ###.### .##.##."
  :well                     => "##### #...# #.#.# #...# #####"
  :stables                  => "### ###"
  :great_hall               => "#### ####"
  :bastion                  => "#### #### ##.. ##.."
  :windmill                 => ".#. ### .#."
  :chapel                   => "..#. #### ..#."
  :stone_circle             => ".#. #.# .#."
  :cloister or :herb_garden => "####### ####### ##...## ##...## ##...## ####### #######"
  :lighthouse               => "## ##"
  :moat                     => "### #.# #.# #.# #.# #.# #.# ###"
  :wizards_tower            => "###### #....# #.##.# #.##.# #....# ######"
  :tiltyard                 => ".###### .#....# ##....# ##....# ##....# .######"
  :market                   => ".##.##. ###.### #.....# #.....# #.....# #.....# #.....# ###.### .##.##."
  :orchard                  => "######## #......# #...#..# #.####.# #...#..# #......# ########"
  :secret_garden            => "######### #.......# #.#####.# #.#...#.# #.#...#.# #.#...#.# #.#####.# #.......# #########"
  :palace                   => "####### #.....# #.###.# #.###.# #.###.# #.....# #######"
  :forebuilding             => "### ### ### .##"
  :curtain_wall             => "###...### ######### #########"
  :great_tower              => "###..### ######## ###..###"
  :great_gatehouse          => "###..### ###..### ###..###"
  :postern                  => "##.##"
}

pub fn example(form: Form) -> CellSet {
  rows = pattern(form).words().list().map(row => "{row}")
  CellSet.drawn(rows, left: 7, top: if form == :lighthouse { 0 } else { 7 })
}

// The forms that a change has made somewhere. One that was merely left standing doesn't count.
pub fn forms_made(before: Castle, after: Castle) -> List<Form> {
  after.parts
    .filter(part => part.cells.any(cell => before.form_at(cell) != part.form))
    .map(part => part.form)
}
