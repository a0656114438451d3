# Reviews

## 2027-01-08, of 69cd40d (posterns)

I built the page and drove it in headless Chromium, with a mouse, keys and emulated touch. Drawings are
written as in TICKET.md, with their first character at column 5, row 5. A square is (column, row).

### Bugs, worst first

**1. Posterns give the ramparts beside them the wrong compass names.**

- Input: the ticket's case 2, `###.### #.....# #.....# ....... #.....# #.....# ###.### .##.##.`. Point at
  each rampart on the plan, and read the caption.
- Right answer: a name that doesn't point to the opposite side of the castle. The plan has a compass, a
  postern "counts as wall", and this castle's turrets and posterns are all named for where they stand.
- What it did: all six ramparts are named for the wrong side.

  | The rampart at | It's in the castle's | It's called |
  |-|-|-|
  | (6, 5) | north-west | North-east rampart |
  | (9, 5) | north-east | North-west rampart |
  | (5, 6) | north-west | South-west rampart |
  | (11, 6) | north-east | South-east rampart |
  | (5, 9) | south-west | North-west rampart II |
  | (11, 9) | south-east | North-east rampart II |

  One postern is enough to blur the names. In case 1, cutting it turns the West and East ramparts into
  the "North-west" and "North-east" ones, and the two north corners into "North turret" and "North
  turret II". Note that the ticket wants a castle with no postern to keep today's names.

**2. On the plan, a click or a tap that slips by one pixel can change two squares.**

- Input: case 1's castle, `####### #.....# #.....# #.....# ###.### .##.##.`, in a 1280 by 800 window,
  where the plan's squares are 15 pixels wide. Press on (8, 5) within a pixel of its east edge, move one
  pixel east, and let go. A finger does the same on a 390 by 800 phone.
- Right answer: (8, 5) goes, and leaves a postern. README.md says that a click changes one cell and no
  other, and that clicks work on the plan too. On the island, a slip of up to four pixels is still a click.
- What it did: it removed (8, 5) and (9, 5), so there was no postern and the bailey vanished. Undo
  brings them back.

### For the owner to decide

I saw each of these, and didn't count it as a bug.

- **A browser that crashes loses recent work, with no warning.** I laid five blocks, killed Chromium 2, 10
  or 30 seconds later, and each time all five were gone.
- **With the browser's storage full, Clear the island loses the castle.** The dialog promises that it can
  be brought back. The page then says that changes couldn't be saved, but the empty island is saved, and
  after a reload there's no Bring back.
- **A back door still costs a courtyard's castle its rank,** which is close to the ticket's complaint.
  `####### #.....# #.....# #.....# #######` is Briarcliff Court, and with a postern at (8, 5) it's
  Wrenwick Wall. The brief makes that yard a bailey, and a bailey gives no rank.
- **A locked door opens more than a hole does.** In `####### #.....# #.....# ####### #.....# #.....#
  #######`, a postern at (8, 8) makes two baileys. Remove (7, 8) as well, and it's a courtyard again, under
  the north one's old name, though the brief says that a courtyard loses its name when its wall is opened.
- **A gatehouse that opens nothing still helps to make a market.** `######### #.......# #.##.##.#
  #.##.##.# #.......# #.......# #.......# ####.#### ..##.##..` has one way in, and is a Town with a market.
- **A keep swallows a hall that's laid along its side,** as README.md warns. A keep of four by three and a
  hall of four by two are one keep of 20 blocks.

### Tried, and found sound

- The proved rules and the finer forms, on the built page. On 2,100 drawn islands, which had all 30 forms
  between them and more than half of which had posterns, every square of the plan matched a separate
  model of the rules. No block was in two parts, and nothing panicked.
- The ticket's cases, and a click on a postern in each wall from each side.
- Random clicks, drags, Undo and Redo, and then a reload. The names and the key were the same, and the
  picture differed only faintly, in a small share of its pixels.
- Clicking twice, Escape in a drag, letting go outside the plan or the island, and both buttons at once.
- Two tabs, with one building while the other asked to take the castle down, and then Bring back.
- Links that were cut short, in capitals, empty or followed by other text, and 31 castles under Bring
  back, on a desktop and a phone.

## 2027-01-08, of 907a199 (a second look)

The code is the same as above, so both of those bugs still stand. I drove the built page in headless
Chromium, and looked where that review didn't: castles with two gates, other screens, and what the browser
does to a page. Touch was emulated. Drawings and squares are written as above.

### Bugs, worst first

**1. On a phone that's held sideways, a swipe to scroll the guidebook takes down walls.**

- Input: case 1's castle, `####### #.....# #.....# #.....# ###.### .##.##.`, on an 844 by 390 phone. The plan
  fills most of the guidebook, and the key is out of sight below it. Swipe up the plan, from (5, 9) to (5, 1).
- Right answer: the guidebook scrolls, and no stone changes. README.md says of the plan that "on a phone an
  up-and-down drag there scrolls", and it does when the same phone is upright.
- What it did: nothing scrolled. It removed the five blocks from (5, 5) to (5, 9), the bailey vanished, and
  that was saved. A swipe from the grass at (8, 18) to (8, 2) laid 16 blocks through the castle. A 915 by 412
  phone lost the same wall, while a 667 by 375 one scrolled. Undo brings the wall back.

**2. In a castle with two gates, a postern can be named for the wrong side.**

- Input, with its first character at column 1, row 5:

      .......##.##.......
      #####.###.###.#####
      #.................#
      #.................#
      #.................#
      #########.#########
      .......##.##.......

- Right answer: the postern at (6, 6) is in the west half of the north wall, so it's a North or a North-west
  postern, and the one at (14, 6) is a North or a North-east one. The ticket says that each is "named by the
  compass". The gatehouse between them is the North gatehouse.
- What it did: the western one is the "North-east postern", and the eastern one the "North-west postern".
  The gatehouse is the "Middle gatehouse". With (14, 6) filled in, the western one is still "North-east". The
  first review's bug 1 is about ramparts, and in its castle the posterns themselves were named rightly.

**3. After the browser's graphics restart, the island and the castle are gone from the picture.**

- Input: open case 1's castle in a Chromium whose canvases are accelerated, let it finish rising, and restart
  the graphics process, as a driver's reset would. I used `--enable-gpu --use-gl=angle --use-angle=swiftshader
  --enable-unsafe-swiftshader --ignore-gpu-blocklist --enable-gpu-rasterization`, and DevTools'
  `Browser.crashGpuProcess`. The browser gave both canvases back.
- Right answer: the same picture as before, since the page is still running and the stones haven't changed.
- What it did: 15 seconds later, the sentries, flags and sheep were on open sea, with no island or castle
  under them. Nightfall brought the picture back, and no stone was lost.

### For the owner to decide

I saw each of these, and didn't count it as a bug.

- **A north wall can be the "South rampart" with no postern at all.** In `..##.##...##.##.. ####.#######.####
  #...............# #...............# #...............# #################`, that's the name of the wall between
  the two north gates, and the real south wall is "South rampart II". The ticket says that a castle with no
  postern keeps today's names, so mending this needs your word.
- **A pinch on the plan removes stone.** On a 390 by 844 phone, spreading two fingers from (9, 5) and (13, 5)
  zoomed nothing, and took five blocks from case 1's north wall. On the island, a pinch changes no stone.
- **On a phone, some names can't be read.** The key lists just three once a form has more than four parts. The
  caption shows only while a finger is down, and by then that finger has laid or removed a block.
- **Bring back can list different castles under one label.** The first castle with a block added at (1, 1),
  and with one at (3, 1), are both "Ashford Watch, 36 blocks".
- **Turning the island in the middle of a drag lays a wall.** I pressed on (16, 16), hit E, and moved six pixels.
  That laid 12 blocks.
- On a screen that's 320 pixels wide, the Castles button is partly cut off, though it still works.

### Tried, and found sound

- Shortcuts on a fresh page, after a click on the plan and under the dialog, and the arrow keys to all four corners.
- Back and Forward across a link, a reload while the dialog asks, and a click outside the menu or the dialog.
- A damaged castle, list of discoveries or Bring back in storage, and a browser that refuses storage.
- Each "Show me" pattern, copied to column 5, row 5, makes its form, except the lighthouse, whose hint says
  that it needs the shore. All 30 portraits are drawn.
- Seven islands that were packed with stone, gates, posterns or yards, with up to 459 parts. Each was turned
  and seen by night, a click took under a second, and nothing panicked. Bring back opened with 300 castles.
