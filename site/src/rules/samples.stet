// Castles that are ready made.
import ./grid { Cell, CellSet, side }

// A first visit begins here. The south wall lacks one block, so the first click can make a
// courtyard. The blocks in front of that gap keep it from being a postern.
pub const starter = CellSet.drawn(
  [
    "##.......##",
    "###########",
    ".#.......#.",
    ".#.......#.",
    ".#.......#.",
    ".#.......#.",
    ".#.......#.",
    ".####.####.",
    "....#.#....",
  ],
  left: 5,
  top: 6,
)

pub const starter_gap: Cell = 13 * side + 10

pub table Sample | title: Str {
  stronghold     | "a border stronghold"
  abbey          | "an island abbey"
  royal_seat     | "a royal seat"
}

pub fn Sample.stones(self) -> CellSet {
  match self {
    :stronghold => stronghold
    :abbey => abbey
    :royal_seat => royal_seat
  }
}

const stronghold = CellSet.drawn(
  [
    "..##...####.....##....",
    "..################....",
    "...#...####.....#.....",
    "...#...####.....#..#..",
    "...#......#..#..#.###.",
    "..##......#.....#..#..",
    "..##......#.....#.....",
    "..##......#######.....",
    "..##............#.....",
    "..##............#.....",
    "...#...#........##....",
    "...#............##....",
    "...#............##....",
    "...#............#.....",
    "..########.#######....",
    "..##....##.##...##....",
  ],
  top: 2,
)

const abbey = CellSet.drawn(
  [
    "...........########...",
    "..#################...",
    "..#........##....##...",
    "..#....#...##....##...",
    "..#.#####..##....##...",
    "..#....#...##....##...",
    "..#........########...",
    "..#........########...",
    "..#........#..........",
    "..##########..........",
    "...............#####..",
    "...............#####..",
    "......................",
    ".....#................",
    "....#.#.....#.........",
    ".....#.....###......##",
    "............#.......##",
  ],
  top: 3,
)

const royal_seat = CellSet.drawn(
  [
    "..##..............##..",
    "..##################..",
    "...#..............#...",
    "...#.##..#####....#...",
    "...#.##..#####....#...",
    "...#.....#####....#...",
    "...#..............#...",
    "...#........#####.#...",
    "...#........#...#.#...",
    "...#........#...#.#...",
    "...#........#####.#...",
    "...#..............#...",
    "...################...",
    "...#.......#......##..",
    "..##.......#......##..",
    "..##.......#..........",
    "..##.......#......##..",
    "...#.......#......##..",
    "...###########.####...",
    "............##.##.....",
  ],
  top: 1,
)
