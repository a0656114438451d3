part of groups

// Nothing that's left is joined to anything that has been taken.
spec fn is_apart(left: CellSet, whole: CellSet, joint: Joint) -> Bool {
  every a: Cell {
    every b: Cell {
      if left.has(a) and whole.has(b) and are_joined(a, b, joint) { left.has(b) }
    }
  }
}

// Each cell is joined to one that came before it.
spec fn has_grown(group: [Cell], joint: Joint) -> Bool {
  every i in 1..group.size {
    any j in 0..i { are_joined(group[j], group[i], joint) }
  }
}

proof fn what_has_grown_is_one_piece(grown: [Cell], group: [Cell], joint: Joint) {
  require has_grown(grown, joint) and is_permutation(grown, group)

  claim is_one_piece(group, joint)

  prove every half: CellSet {
    if splits_cleanly(group, half, joint) {
      every cell in group { half.has(cell) == half.has(group[0]) }
    }
  } by {
    stays_in_its_half(grown, half, joint, grown.size)
  }
}

proof fn stays_in_its_half(grown: [Cell], half: CellSet, joint: Joint, count: Int) {
  require has_grown(grown, joint) and splits_cleanly(grown, half, joint) and count <= grown.size

  claim every i in 0..count { half.has(grown[i]) == half.has(grown[0]) }

  if count > 0 { stays_in_its_half(grown, half, joint, count - 1) }
}

spec fn is_split(whole: CellSet, left: CellSet, taken: [Cell]) -> Bool {
  every cell: Cell {
    whole.has(cell) == (left.has(cell) or taken.has(cell))
      and not (left.has(cell) and taken.has(cell))
  }
}
