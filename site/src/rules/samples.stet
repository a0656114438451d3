// Castles that are ready made.
import ./grid { CellSet }

// A first visit begins here. The south wall lacks one block, so the first click can make a
// courtyard.
pub const starter = CellSet.drawn(
  [
    "##.......##",
    "###########",
    ".#.......#.",
    ".#.......#.",
    ".#.......#.",
    ".#.......#.",
    ".#.......#.",
    ".####.####.",
  ],
  left: 5,
  top: 6,
)
