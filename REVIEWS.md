# Reviews

## 2027-01-08, of 69cd40d (posterns)

I built the page and drove it in headless Chromium, with a mouse, keys and emulated touch. Drawings are
written as in TICKET.md, with their first character at column 5, row 5. A square is (column, row).

### Bugs, worst first

**1. Posterns give the ramparts beside them the wrong compass names.**

- Input: the ticket's case 2, `###.### #.....# #.....# ....... #.....# #.....# ###.### .##.##.`. Point at
  each rampart on the plan, and read the caption.
- Right answer: a name that doesn't point to the opposite side of the castle. The plan has a compass, a
  postern "counts as wall", and this castle's turrets and posterns are all named for where they stand.
- What it did: all six ramparts are named for the wrong side.

  | The rampart at | It's in the castle's | It's called |
  |-|-|-|
  | (6, 5) | north-west | North-east rampart |
  | (9, 5) | north-east | North-west rampart |
  | (5, 6) | north-west | South-west rampart |
  | (11, 6) | north-east | South-east rampart |
  | (5, 9) | south-west | North-west rampart II |
  | (11, 9) | south-east | North-east rampart II |

  One postern is enough to blur the names. In case 1, cutting it turns the West and East ramparts into
  the "North-west" and "North-east" ones, and the two north corners into "North turret" and "North
  turret II". Note that the ticket wants a castle with no postern to keep today's names.

**2. On the plan, a click or a tap that slips by one pixel can change two squares.**

- Input: case 1's castle, `####### #.....# #.....# #.....# ###.### .##.##.`, in a 1280 by 800 window,
  where the plan's squares are 15 pixels wide. Press on (8, 5) within a pixel of its east edge, move one
  pixel east, and let go. A finger does the same on a 390 by 800 phone.
- Right answer: (8, 5) goes, and leaves a postern. README.md says that a click changes one cell and no
  other, and that clicks work on the plan too. On the island, a slip of up to four pixels is still a click.
- What it did: it removed (8, 5) and (9, 5), so there was no postern and the bailey vanished. Undo
  brings them back.

### For the owner to decide

I saw each of these, and didn't count it as a bug.

- **A browser that crashes loses recent work, with no warning.** I laid five blocks, killed Chromium 2, 10
  or 30 seconds later, and each time all five were gone.
- **With the browser's storage full, Clear the island loses the castle.** The dialog promises that it can
  be brought back. The page then says that changes couldn't be saved, but the empty island is saved, and
  after a reload there's no Bring back.
- **A back door still costs a courtyard's castle its rank,** which is close to the ticket's complaint.
  `####### #.....# #.....# #.....# #######` is Briarcliff Court, and with a postern at (8, 5) it's
  Wrenwick Wall. The brief makes that yard a bailey, and a bailey gives no rank.
- **A locked door opens more than a hole does.** In `####### #.....# #.....# ####### #.....# #.....#
  #######`, a postern at (8, 8) makes two baileys. Remove (7, 8) as well, and it's a courtyard again, under
  the north one's old name, though the brief says that a courtyard loses its name when its wall is opened.
- **A gatehouse that opens nothing still helps to make a market.** `######### #.......# #.##.##.#
  #.##.##.# #.......# #.......# #.......# ####.#### ..##.##..` has one way in, and is a Town with a market.
- **A keep swallows a hall that's laid along its side,** as README.md warns. A keep of four by three and a
  hall of four by two are one keep of 20 blocks.

### Tried, and found sound

- The proved rules and the finer forms, on the built page. On 2,100 drawn islands, which had all 30 forms
  between them and more than half of which had posterns, every square of the plan matched a separate
  model of the rules. No block was in two parts, and nothing panicked.
- The ticket's cases, and a click on a postern in each wall from each side.
- Random clicks, drags, Undo and Redo, and then a reload. The names and the key were the same, and the
  picture differed only faintly, in a small share of its pixels.
- Clicking twice, Escape in a drag, letting go outside the plan or the island, and both buttons at once.
- Two tabs, with one building while the other asked to take the castle down, and then Bring back.
- Links that were cut short, in capitals, empty or followed by other text, and 31 castles under Bring
  back, on a desktop and a phone.
