// The forms that a part can take, and how one is chosen when several fit.

// A form comes before any that it's a kind of. Where two unrelated forms fit, the earlier wins.
// The salt helps to choose a part's name, so changing one would rename the parts of saved castles.
pub table Form    | title: Str        | salt: Int {
  great_gatehouse | "Great gatehouse" | 28
  great_tower     | "Great tower"     | 27
  gatehouse       | "Gatehouse"       | 0
  wizards_tower   | "Wizard’s tower"  | 1
  lighthouse      | "Lighthouse"      | 2
  tower           | "Tower"           | 3
  cloister        | "Cloister"        | 4
  palace          | "Palace"          | 5
  keep            | "Keep"            | 6
  curtain_wall    | "Curtain wall"    | 26
  forebuilding    | "Forebuilding"    | 25
  great_hall      | "Great hall"      | 7
  stables         | "Stables"         | 8
  bastion         | "Bastion"         | 9
  chapel          | "Chapel"          | 10
  windmill        | "Windmill"        | 11
  turret          | "Turret"          | 12
  rampart         | "Rampart"         | 13
  postern         | "Postern"         | 29
  stone_circle    | "Stone circle"    | 14
  well            | "Well"            | 15
  waystone        | "Waystone"        | 16
  moat            | "Moat"            | 17
  secret_garden   | "Secret garden"   | 18
  herb_garden     | "Herb garden"     | 19
  tiltyard        | "Tiltyard"        | 20
  orchard         | "Orchard"         | 21
  courtyard       | "Courtyard"       | 22
  market          | "Market"          | 23
  bailey          | "Bailey"          | 24
}

// What the survey found at one cell. A block is in a core if it's in a three-by-three square of
// stone, thick if it's only in a two-by-two square, lone if no block shares a side with it, and
// otherwise thin.
pub type Reading =
  | open_country
  | gateway
  | great_gateway
  | postern
  | core(Core)
  | thick(Mass)
  | thin(Run)
  | lone(Lone)
  | yard(Yard)

pub data Core {
  flanks_gate: Bool,
  has_rival: Bool,  // It's square, and is joined to another core that's at least as large.
  is_in_cloister: Bool,
  is_sheltered: Bool,
}

// A mass is all the thick blocks that are joined by their sides, once the cores are taken out.
pub data Mass {
  size: Int,
  span: Int,            // This is how many rows or columns it covers, whichever is more.
  oblong_length: Int?,  // If the mass is a rectangle that's two blocks wide, this is its length.
  is_in_cloister: Bool,
  abuts_core: Bool,
  abuts_great_core: Bool,  // That's the core of a great tower or a great gatehouse.
  flanks_gate: Bool,
  stands_free: Bool,
  is_sheltered: Bool,
  is_on_shore: Bool,
}

pub fn Mass.is_tower(self) -> Bool { @oblong_length == 2 and not @abuts_core }

pub data Run {
  is_corner: Bool,
  // If the block is in a cross with three short arms, this is the fourth's length.
  cross_stem: Int?,
}

pub data Lone { is_in_circle: Bool, is_sheltered: Bool }

// How someone could walk from a yard to the shore, or to another yard.
pub type WayOut =
  | nowhere
  | only_posterns  // Every such walk goes through a postern.
  | gate

pub data Yard {
  way_out: WayOut,
  is_cloistered: Bool,
  is_sheltered: Bool,
  is_channel: Bool,
  gate_count: Int,
  has_stables: Bool,
  has_chapel: Bool,
}

pub fn Form.fits(self, reading: Reading) -> Bool {
  match reading {
    :open_country => false
    :gateway => self == :gatehouse
    :great_gateway => self == :great_gatehouse
    :postern => self == :postern
    :core(core) => fits_core(self, core)
    :thick(mass) => fits_mass(self, mass)
    :thin(run) => fits_run(self, run)
    :lone(lone) => fits_lone(self, lone)
    :yard(yard) if yard.way_out is :nowhere => fits_closed_yard(self, yard)
    :yard(yard) => fits_open_yard(self, yard)
  }
}

fn fits_core(form: Form, core: Core) -> Bool {
  match form {
    :great_gatehouse => core.flanks_gate
    :great_tower => core.has_rival
    :cloister => core.is_in_cloister
    :palace => core.is_sheltered
    else => form is :keep | :bastion
  }
}

fn fits_mass(form: Form, mass: Mass) -> Bool {
  length = mass.oblong_length else 0
  match form {
    :gatehouse => mass.is_tower() and mass.flanks_gate
    :wizards_tower => mass.is_tower() and mass.stands_free and mass.is_sheltered
    :lighthouse => mass.is_tower() and mass.stands_free and mass.is_on_shore
    :tower => mass.is_tower()
    :cloister => mass.is_in_cloister
    :curtain_wall => mass.abuts_great_core or (mass.span >= 11 and mass.oblong_length is none)
    :forebuilding => mass.abuts_core and mass.size <= 4
    :great_hall => length >= 4
    :stables => length == 3
    else => form == :bastion
  }
}

fn fits_run(form: Form, run: Run) -> Bool {
  stem = run.cross_stem else 0
  match form {
    :chapel => stem >= 2
    :windmill => stem == 1
    :turret => run.is_corner
    else => form == :rampart
  }
}

fn fits_lone(form: Form, lone: Lone) -> Bool {
  match form {
    :stone_circle => lone.is_in_circle
    :well => lone.is_sheltered
    else => form == :waystone
  }
}

fn fits_closed_yard(form: Form, yard: Yard) -> Bool {
  match form {
    :moat => yard.is_channel and yard.gate_count == 0
    :secret_garden => yard.is_sheltered and yard.gate_count == 0
    :herb_garden => yard.is_cloistered
    :tiltyard => yard.has_stables
    :orchard => yard.has_chapel
    else => form == :courtyard
  }
}

fn fits_open_yard(form: Form, yard: Yard) -> Bool {
  match form {
    :market => yard.way_out is :gate and yard.gate_count >= 2
    else => form == :bailey
  }
}

// The more general form that this one is a special case of.
pub fn Form.kind(self) -> Form? {
  match self {
    :gatehouse | :wizards_tower | :lighthouse => :tower
    :palace => :keep
    :great_gatehouse | :great_tower | :tower | :cloister | :keep => :bastion
    :curtain_wall | :forebuilding | :great_hall | :stables => :bastion
    :chapel | :windmill | :turret => :rampart
    :stone_circle | :well => :waystone
    :moat | :secret_garden | :herb_garden | :tiltyard | :orchard => :courtyard
    :market => :bailey
    :bastion | :rampart | :postern | :waystone | :courtyard | :bailey => none
  }
}

pub fn Form.is_kind_of(self, other: Form) -> Bool { @kind() == other or @kind()?.kind() == other }

pub spec fn Form.is_a(self, other: Form) -> Bool { self == other or @is_kind_of(other) }

pub fn Form.is_courtyard(self) -> Bool { self == :courtyard or @is_kind_of(:courtyard) }

pub fn Form.has_gate(self) -> Bool { self is :gatehouse | :great_gatehouse }

pub fn Form.is_yard(self) -> Bool { @is_courtyard() or self is :bailey | :market }

// The pairs that can fit at once though neither is a kind of the other, with the winner first. This
// doesn't use the order of Form, so moving a row there can't quietly change a castle.
pub spec fn wins_tie(form: Form, other: Form) -> Bool {
  match form {
    :great_gatehouse => other is :great_tower | :palace | :keep
    :great_tower => other is :palace | :keep
    :gatehouse => other is :wizards_tower | :lighthouse
    :cloister => other is :palace | :keep | :curtain_wall | :forebuilding | :great_hall | :stables
    :curtain_wall => other is :forebuilding | :great_hall | :stables
    :stone_circle => other is :well
    :moat => other is :secret_garden | :herb_garden | :tiltyard | :orchard
    :secret_garden => other is :herb_garden | :tiltyard | :orchard
    :herb_garden => other is :tiltyard | :orchard
    :tiltyard => other is :orchard
    else => false
  }
}

pub fn best_form(reading: Reading) -> Form? {
  claim (result is none) == (reading is :open_country)
  claim if result is some(best) { best.fits(reading) }

  // A form never wins while a more specific kind of it fits too.
  claim if result is some(best) {
    every other: Form {
      if other.fits(reading) { not other.is_kind_of(best) }
    }
  }

  claim if result is some(best) {
    every other: Form {
      if other.fits(reading) { not wins_tie(other, best) }
    }
  }

  claim (result is some(best) and best.is_courtyard())
    == (reading is :yard(yard) and yard.way_out is :nowhere)

  Form.all.first_where(form => form.fits(reading))
}
