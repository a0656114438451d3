# The Castle Names Itself

This is a web page for anyone who drew castles as a child. You lay plain stone blocks on an island, and
they rise into ramparts, towers, gatehouses, cloisters and courtyards as the page recognizes their shapes.
Each part gets a name and residents. A guidebook beside the island keeps a labeled plan, and hints at the
30 forms there are to find.

## Running it

You need Stet, and Node 22.15 or later. The tests need Chromium too, which is the only browser that the
page has been tried in. Stet's pages are experimental.

    stet run --watch     # Serves the page at http://127.0.0.1:8080.
    stet test --scripts  # Runs the tests.
    stet prove           # Proves the claims.

## Your first castle

A first visit opens on **Ashford Watch**, which has two towers and a gap in its south wall. You can click
on the island or on the guidebook's plan. A square is given here as (column, row), counting from 0 at the
north-west corner.

1. Click the gap, at (10, 13). That lays a block and closes the ring, so the ground inside is the
   **Pilgrim courtyard**, and the castle is **Thornwick Court**.
2. Click the middle of the north wall, at (10, 7). That takes a block out, and leaves a small door, the
   **North postern**. The opened courtyard is now the **Raven bailey**, and the castle is Ashford Watch again.
3. Press **Undo**, and Thornwick Court is back.

Point at any part to read its name. The hint under the plan says what to build next, and the **Castles**
menu has three finished castles to visit.

## What's proved, and what's only tested

The three rules of [the brief](SPEC.md) are proved for every arrangement of blocks. So is that working out
the parts always finishes and never panics, given enough memory.

1. **The same blocks make the same castle.** They give the same parts and the same names, whatever order
   they were laid in. That the picture is the same too is only tested. It isn't proved that naming never
   panics.
2. **Each block belongs to exactly one part, and the most specific form wins.** A part is one whole,
   connected piece. Of the forms that are found to fit it, a special kind beats its general form, as a
   turret beats a rampart, and unrelated forms win in a fixed order. Finding which forms fit is proved
   only as far as the table below says.
3. **A courtyard loses its name when its wall is opened.** A yard is some kind of courtyard exactly when you
   can't walk from it to the shore or to another yard. All ground that's shut in by stone belongs to a yard,
   except for posterns and gates' openings. That the page shows the change at once, even in the middle of a
   drag, is only tested.

It's proved that each of these shapes gets that form or a kind of it, and that no other shape does.
[The forms](#the-forms) explains the words.

| Shape | Form | Its kinds that are only tested |
|-|-|-|
| A lone block | Waystone | Well, stone circle |
| Thin stone | Rampart | Turret, windmill, chapel |
| Thick stone | Bastion | Stables, great hall, keep, palace, cloister, great tower, curtain wall, forebuilding |
| A square of four with no thick stone against it | Tower | Lighthouse, wizard's tower |
| Two towers that flank a gate | Gatehouse | |
| Two square cores that flank a gate | Great gatehouse | |
| An empty square in a straight wall | Postern | |
| A yard with no way out | Courtyard | Moat, secret garden, herb garden, tiltyard, orchard |
| Any other yard | Bailey | Market |

These things are proved too.

| What's proved | What that leaves unproved |
|-|-|
| A keep, a palace, a great tower or a great gatehouse takes only blocks of a core, and every such block goes to one of those or to a cloister. A great tower always stands on a square core. | Whether a core is a keep, a palace, a great tower or part of a cloister |
| Cutting a postern takes no square from the yards, and adds none. A bailey or a market is still one of those two afterward. Each postern is a part of one square. | That a bailey stays a bailey and a market a market, that a postern makes no market, and that it shelters what's behind it |
| A compass name is true within the part's walls, or within the whole castle if it stands alone. Cutting a postern changes the compass word of no part that keeps its form and squares. | Where "North" gives way to "North-east", and the numerals, which a postern may change |
| A click changes one square and no other. | Finding the square under the pointer, and telling a click from a drag, a swipe or a pinch |
| A drag lays or clears a shortest line from each of its squares to the next, with no gap even at a corner, and changes nothing else. | Finding those squares, how straight the line is, and which pointer is dragging |
| A castle's code reads back as the same stones. A code is accepted if it's 121 hex digits, and not otherwise. | Saving the code or putting it in a link, and getting it out again |
| The square at a yard's heart has an ornament. | Finding that square, and which ornament it has |

Everything else is only tested. That includes the castle's rank, the residents, the plan and its key,
discoveries, Undo, the view, Bring back, and that saved castles keep their names.
[plain_forms.tests](site/src/rules/plain_forms.tests) has a separate, plain statement of all 30 forms, and
compares every square and part of 2,500 drawn islands with it. That also checks the few helpers that the
claims share with the code, such as which squares touch and where the shore is. The drawings are tested for
their order, their place, their height and a few pixels, and the plan's pale labels for what lies behind
them. They were otherwise checked by eye. Touch was only emulated, and no pen has been tried. Outside
what's proved, indexes and arithmetic are checked as the page runs.

## Building and looking

- **A click** on grass lays a block, and a click on a block removes it. **A drag** does the same to many. A
  press that slips by up to four pixels, or ten for a finger, is still a click. Blocks don't stack, since
  each form chooses its own height.
- **A finger** that sets off up or down the plan scrolls, on a screen of any size, and changes no stone. A
  second finger, anywhere on the page, gives up what the first was drawing. A pen that the browser treats as
  a finger acts as one.
- **The keyboard** moves over the island with the arrows, and Enter or the space bar does what a click
  would, once for each press. Escape gives up a drag.
- **Undo and Redo** take a whole drag as one step, and never ask first.
- **To zoom,** scroll, pinch or press + and −. To move the view, drag the sea, or let it follow the arrow
  keys. The toolbar turns the island, looks from above and brings on the night.
- If the browser's graphics restart, every picture comes back by itself.

## Saving and sharing

- Your castle and your discoveries are kept in the browser. A form counts as discovered when your own click
  or drag makes it, and not when you visit it.
- The **Castles** menu copies a link to your castle, opens the finished ones, and clears the island.
- The page asks before that menu or a link takes down your own work. It keeps that castle under **Bring
  back**, even once Undo has forgotten it. If the browser can't save the copy, your castle stays standing,
  and the page says why and asks whether to take it down for good.
- **Saved castles and links keep their meaning.** They hold only stones, so they're read by the rules here
  however old they are.

## The forms

The island is 22 squares by 22, and its outermost squares are the *shore*. Blocks are *joined*, or *against*
each other, if they share a side, and a *building* is a whole joined group of them. Squares *touch* if they
share a side or a corner. A building is *sheltered* if none of its blocks is on the shore or touches the
open country, which is all the bare ground that isn't a yard, a gate or a postern.

In each numbered list below, the first rule that fits wins. Joined blocks of one form are one part.

### Lone blocks

A block is *lone* if it has none against it.

1. Four lone blocks on the four sides of one square are a **stone circle**, which is one part.
2. A lone block that's sheltered is a **well**.
3. Any other is a **waystone**.

### Thin stone

A block is *thick* if it lies in a two-by-two square of stone, and *thin* if it's neither thick nor lone.

1. A building that's just a plus sign of five blocks is a **windmill**.
2. A building that's just such a plus sign, with one arm made longer, is a **chapel**.
3. A thin block is a **turret** if two blocks run on from it to the north or the south, and two more to the
   east or the west, as at a corner.
4. Any other thin stone is a **rampart**.

### Thick stone

A *core* is a whole joined group of blocks that each lie in a three-by-three square of stone. It's *square*
if it's exactly three by three or four by four.

1. Two square cores of one size, level, one to three squares apart, with no stone between, are a **great
   gatehouse**.
2. A square core is a **great tower** if its building has another core with at least as many blocks.
3. A whole joined group of thick blocks is one **cloister**, cores and all, if it rings from 1 to 36 squares
   in all, built on or not, and has no block of a great gatehouse or a great tower.
4. Any other core is a **palace** if its building is sheltered, and a **keep** if not.

The remaining thick blocks fall into joined pieces, and each piece is read by itself.

5. A piece that's against a great tower or a great gatehouse is a **curtain wall**, whatever its shape.
6. A piece of four blocks or fewer that's against a keep or a palace is a **forebuilding**.
7. A piece that's two by two is a tower of some kind.
   - Two that are level, one or two squares apart, with no stone between, are a **gatehouse**.
   - One that's a whole building is a **wizard's tower** if it's sheltered, and a **lighthouse** if it has a
     block on the shore.
   - Any other is a plain **tower**.
8. A piece that's two by three is **stables**, and one that's two by four or more is a **great hall**.
9. Any other piece is a curtain wall if it spans eleven rows or eleven columns or more, and a **bastion** if not.

### Gates and yards

A *gate* is the opening of a gatehouse or of a great gatehouse. It belongs to that part, though it isn't stone.

A *yard* is a stretch of ground that's shut in once the gates and the posterns are. Blocks that only meet at a
corner leave a gap, and the sea isn't a wall. A gap is *plain* if it's neither a gate nor a postern. A plain
gap between two courtyards leaves one larger courtyard, since its ring is still closed.

A yard has a *way out* if you can walk from it to the shore or to another yard, through gates and posterns but
over no stone. That goes for the yards on both sides, so a ring with a gate, inside another ring, has an inner
and an outer bailey. A gate or a postern that leads only back into the same yard, or up against stone, opens
nothing.

1. A yard that touches two gates or more, and has a way out that needs no postern, is a **market**.
2. Any other yard with a way out is a **bailey**.

A yard with no way out is a courtyard of some kind.

3. It's a **moat** if it has six squares or more, no four of which make a square, and it touches no gate and
   no well.
4. It's a **secret garden** if it touches no gate, and every building that it touches is sheltered.
5. It's a **herb garden** if a cloister rings it.
6. It's a **tiltyard** if it touches stables.
7. It's an **orchard** if it touches a chapel.
8. Otherwise it's a plain **courtyard**.

### Posterns

A **postern** is an empty square in a straight wall, as in `##.##`. It has two blocks in line on each of two
opposite sides, and no stone in the other six squares round it. The wall may run either way, and needn't ring
anything. The first visit's gap has two blocks in front of it, so it's a plain gap.

- **It's a locked door.** It shuts in a yard and shelters what stands there, as a wall would, and it isn't
  counted among a yard's gates. So cutting one leaves a bailey or a market its form and all its squares.
- **It still opens a courtyard,** of any kind, as the brief requires. That yard keeps its squares, as a bailey.
- **It isn't a block.** It's a part of one square, and joins no stone, so the ramparts on its two sides are
  separate parts. A click on it lays a block there.

## Names and residents

**Ramparts, turrets, posterns, curtain walls and both kinds of gatehouse are named by the compass.** A part's
*walls* are the part and all that's joined to it by sides, through stone, posterns and gates. It's named for
where the middle of the rectangle round it lies, from the middle of the rectangle round its walls. If its
walls are just itself, the whole castle takes their place. A part is *North* if it's over twice as far north
as it is east or west, and so for *South*, *East* and *West*. It's *Middle* if the two middles meet, and
otherwise *North-east* or the like.

**Every other part has an epithet,** such as Raven, which comes from its form and where it stands. A numeral
tells apart any names that would be the same.

**The grandest part gives the castle its rank.** From the top, the ranks are Palace, Castle (a keep, a great
gatehouse, a great tower or a curtain wall), Abbey (a cloister), Town (a market), Fort (a gatehouse), Manor (a
great hall), Priory (a chapel), Spire (a wizard's tower), Court (a courtyard of any kind), Redoubt (a bastion),
Watch (a tower), Point (a lighthouse), Grange (a windmill), Farm (stables), Wall (a rampart) and Stones. No
other form gives a rank. The rest of the name comes from where that part stands. For a Castle, that's the first
of its four that stands, and for a Court, it's a plain courtyard if there is one.

**Every part has a resident.** If a building has only moat, stone and gates beside it, one of its people stands
on the roof.

## Limits that you may meet

- A hall that's laid along a keep's side becomes part of the keep, since stone that's three thick is always
  core. To stay a hall, it has to meet the keep end on.
- A postern can cost a Court its rank, since a bailey gives none.
- A postern between two courtyards makes two baileys, though a wider hole there leaves one courtyard.
- A gatehouse that opens nothing still counts toward a market's two gates.
- Where plain gaps cut a ring into pieces, each piece is named within itself, so a "South rampart" can stand on
  the castle's north side.
- Turning the island in the middle of a drag draws a wall on to whichever square is now under the pointer.
- A browser that crashes can lose your latest work, with no warning.
- Bring back can list different castles under one label, if they have the same name and as many blocks.
- The key lists just three names once a form has more than four parts. On a phone the rest are hard to read,
  since the caption only shows under a finger, which lays or removes a block.
- On a touch screen that's 320 pixels wide, the Castles button is partly cut off, though it still works.

## The code

| In site/src | What's there |
|-|-|
| rules/ | These go from stones to named parts, and have no vars or views. Start at [castle.stet](site/src/rules/castle.stet), which claims the brief's three rules in the words of [meanings.stet](site/src/rules/meanings.stet). [survey.stet](site/src/rules/survey.stet) reads each square, [forms.stet](site/src/rules/forms.stet) chooses its form, and proofs/ has the lemmas. |
| picture/ | These go from parts to flat marks, and are pure too. art/ has the buildings, and life/ has what moves. |
| page/ | These are the state, the handlers, the two canvases and the guidebook. [presses.stet](site/src/page/presses.stet) decides what each press does. |

Tests stand beside the code, by subject. meanings.stet, the other spec functions and the tests' plain models
resemble the code on purpose, so don't merge them with it. If a change renames people's castles,
[saved_castles.tests](site/src/rules/saved_castles.tests) fails, and says what to do.
[graphics.mjs](test/graphics.mjs) wipes the built page's canvases, and checks that each picture comes back.

The page uses Stet's look, icons, tabs, menus, dialog, toasts, tooltips, shortcuts, extra/undo,
extra/gestures and the buttons of extra/zoomable. It leaves out `Zoomable` itself, whose drag and double
click move the picture, since here those lay stone. The key is a numbered list and the guidebook has a
fixed width, so there's no table and there are no panes.
