// Turns stones into named parts. The three rules of SPEC.md are claimed here, in this order:
//
// 1. The same blocks always make the same castle, whatever order they were placed in.
// 2. Each block belongs to exactly one named part, with the most specific matching form winning.
// 3. A courtyard loses its name as soon as its wall is opened.
import ./enclosure { is_open_country, is_sealed }
import ./forms { Form, best_form }
import ./grid {
  Cell, CellSet, cell_count, column, is_on_shore, row, same_cells_make_same_set, touches,
}
import ./groups { Joint, are_joined, groups, is_group, is_one_piece }
import ./meanings {
  is_alone, is_barred, is_gate, is_gateway, is_great_gateway, is_in_core, is_in_gate_core,
  is_in_gate_tower, is_in_square_core, is_in_tower, is_inside, is_small_gateway, is_thick, is_thin,
  is_postern, is_shut_in, leads_out,
}
import ./proofs/cores { a_gate_core_is_core, no_gateway_is_both }
import ./proofs/posterns { no_postern_is_a_gateway }
import ./proofs/walks
import ./shapes { Gate }
import ./survey { survey }

part proofs/castle

// Rule 1. names.stet claims the same of the names.
pub proof fn order_does_not_matter(placed: [Cell], reordered: [Cell]) {
  require every cell: Cell { placed.has(cell) == reordered.has(cell) }

  claim identical(Castle.of(CellSet.of(placed)), Castle.of(CellSet.of(reordered)))

  // The order is lost before the survey ever sees the stones.
  same_cells_make_same_set(CellSet.of(placed), CellSet.of(reordered))
}

// A yard's cells and a postern's are empty, and a gatehouse has its opening as well as its blocks.
pub data Part { form: Form, cells: List<Cell> }

pub type Castle {
  pub readonly stones: CellSet,
  pub readonly parts: List<Part>,
  pub readonly gates: List<Gate>,
  forms: List<Form?>,
}
  claim @forms.size == cell_count

  // Rule 2. Each block belongs to exactly one part, and so does each square of named ground.
  claim every cell: Cell {
    if @stones.has(cell) or @forms[cell] is not none {
      @parts.count(part => part.cells.has(cell)) == 1
    }
  }

  // A part has the form that won at every one of its cells.
  claim every part in @parts {
    every cell in part.cells { @forms[cell] == part.form }
  }

  // A part is one connected piece, and has all of its form that's joined to it.
  claim every part in @parts { is_whole(part, @forms) }

  // The rest of this type's claims say which shape gets which form. To begin with, a block is never
  // mistaken for a yard.
  claim every cell: Cell {
    if @stones.has(cell) { @forms[cell] is some(form) and not form.is_yard() }
  }

  // A thin run is a rampart, thick stone is a bastion and a block by itself is a waystone, or each
  // is a kind of that.
  claim every cell: Cell {
    if @stones.has(cell) and @forms[cell] is some(form) {
      form.is_a(:rampart) == is_thin(@stones, column(cell), row(cell))
        and form.is_a(:bastion) == is_thick(@stones, column(cell), row(cell))
        and form.is_a(:waystone) == is_alone(@stones, column(cell), row(cell))
    }
  }

  // No keep, palace, great tower or great gatehouse swallows the stone beside it, and nothing but a
  // cloister swallows a core.
  claim every cell: Cell {
    if @stones.has(cell) and @forms[cell] != Form.cloister {
      (@forms[cell] is some(:keep | :palace | :great_tower | :great_gatehouse))
        == is_in_core(@stones, cell)
    }
  }

  // Only a square core can be a great tower.
  claim every cell: Cell {
    if @forms[cell] == Form.great_tower { is_in_square_core(@stones, cell) }
  }

  // Four blocks in a square are a tower or a kind of one, and no other block is.
  claim every cell: Cell {
    if @stones.has(cell) and @forms[cell] is some(form) {
      form.is_a(:tower) == is_in_tower(@stones, cell)
    }
  }

  // Two towers that flank an opening are a gatehouse, along with that opening, and nothing else is.
  claim every gate: Gate { @gates.has(gate) == is_gate(@stones, gate) }
  claim every cell: Cell {
    (@forms[cell] == Form.gatehouse)
      == (is_small_gateway(@stones, cell) or is_in_gate_tower(@stones, cell))
  }

  // In the same way, two square cores that flank an opening are a great gatehouse.
  claim every cell: Cell {
    (@forms[cell] == Form.great_gatehouse)
      == (is_great_gateway(@stones, cell) or is_in_gate_core(@stones, cell))
  }

  // An empty square in a straight wall is a postern, and nothing else is.
  claim every cell: Cell { (@forms[cell] == Form.postern) == is_postern(@stones, cell) }

  // The yards are just the ground that's shut in once the gates and the posterns are.
  claim every cell: Cell {
    (@forms[cell] is some(form) and form.is_yard()) == is_inside(@stones, cell)
  }

  // The open country has no name.
  claim every cell: Cell {
    if @forms[cell] is not none { is_barred(@stones, cell) or is_inside(@stones, cell) }
  }

pub fn Castle.of(stones: CellSet) -> Castle {
  claim never panics
  claim terminates
  claim result.stones == stones

  // Rule 2, again. Each cell has its best form, which forms.stet claims is the most specific.
  claim every cell: Cell {
    result.form_at(cell) == best_form(survey(stones).readings[cell])
  }

  // Rule 3. A yard that leads to the shore or to another yard is no courtyard of any kind, and
  // every other yard is one.
  claim every cell: Cell {
    result.is_courtyard(cell) == (is_inside(stones, cell) and not leads_out(stones, cell))
  }

  // A yard that does lead out is a bailey, or a kind of one.
  claim every cell: Cell {
    (result.form_at(cell) is some(form) and form.is_a(:bailey))
      == (is_inside(stones, cell) and leads_out(stones, cell))
  }

  proof the_shapes_agree(stones)
  found = survey(stones)
  forms = found.readings.map(best_form)
  Castle { stones, parts: parts_of(forms), gates: found.gates, forms }
}

// Rule 3, again. Someone who walks in from the shore, and crosses no stone, never reaches a
// courtyard.
pub proof fn open_ground_is_no_courtyard(stones: CellSet, walk: [Cell]) {
  require walk.size > 0 and is_on_shore(walk[0])
  require every cell in walk { not stones.has(cell) }
  require every i in 1..walk.size { touches(walk[i - 1], walk[i]) }

  claim is_open_country(walk[walk.size - 1], stones)
  claim if Castle.of(stones) returns castle { not castle.is_courtyard(walk[walk.size - 1]) }

  no_courtyard_needs_a_door(stones, walk[walk.size - 1])
  if walk.size > 1 { open_ground_is_no_courtyard(stones, walk[..walk.size - 1]) }
}

// Nor do they reach a bailey, or anything else that has a name, unless they go through a gate or a
// postern.
pub proof fn the_only_way_in_is_a_gate_or_a_postern(castle: Castle, walk: [Cell]) {
  require walk.size > 0 and is_on_shore(walk[0])
  require every cell in walk { not is_barred(castle.stones, cell) }
  require every i in 1..walk.size { touches(walk[i - 1], walk[i]) }

  claim not is_inside(castle.stones, walk[walk.size - 1])
  claim castle.form_at(walk[walk.size - 1]) is none

  if walk.size > 1 {
    the_only_way_in_is_a_gate_or_a_postern(castle, walk[..walk.size - 1])
  }
}

// Ground that stone seals off is always some yard, unless it's a gate's opening or a postern.
pub proof fn sealed_ground_is_a_yard(stones: CellSet, ground: CellSet, cell: Cell) {
  require is_sealed(ground, stones) and ground.has(cell)

  claim is_inside(stones, cell) or is_gateway(stones, cell) or is_postern(stones, cell)

  prove is_shut_in(stones, CellSet.matching(it => ground.has(it) and not is_barred(stones, it)))
}

pub fn Castle.form_at(self, cell: Cell) -> Form? { @forms[cell] }

pub fn Castle.is_courtyard(self, cell: Cell) -> Bool {
  @form_at(cell) is some(form) and form.is_courtyard()
}

pub fn Castle.part_at(self, cell: Cell) -> Int? { @parts.find_where(part => part.cells.has(cell)) }

fn parts_of(forms: [Form?]) -> List<Part> {
  require forms.size == cell_count

  claim every cell: Cell {
    result.count(part => part.cells.has(cell)) == if forms[cell] is none { 0 } else { 1 }
  }

  claim every part in result {
    every cell in part.cells { forms[cell] == part.form }
  }

  claim every part in result { is_whole(part, forms) }

  var parts = List<Part>()
  for done, form in Form.all {
    invariant every cell: Cell {
      parts.count(part => part.cells.has(cell))
        == if forms[cell] is some(won) and Int(won) < done { 1 } else { 0 }
    }

    parts += parts_with(form, CellSet.matching(cell => forms[cell] == form))
  }

  parts
}

fn parts_with(form: Form, cells: CellSet) -> List<Part> {
  claim every cell: Cell {
    result.count(part => part.cells.has(cell)) == if cells.has(cell) { 1 } else { 0 }
  }

  claim every part in result {
    part.form == form and is_group(part.cells, cells, joint_of(form))
  }

  groups(cells, joint_of(form)).map(group => Part { form, cells: group })
}

spec fn is_whole(part: Part, forms: [Form?]) -> Bool {
  part.cells.size > 0
    and is_one_piece(part.cells, joint_of(part.form))
    and every cell in part.cells {
      every other: Cell {
        if other < forms.size
            and forms[other] == part.form
            and are_joined(cell, other, joint_of(part.form)) {
          part.cells.has(other)
        }
      }
    }
}

fn joint_of(form: Form) -> Joint {
  if form.is_yard() or form == :stone_circle { :corners_too } else { :sides }
}
