# The Castle Names Itself

Lay plain stone blocks on an island, and watch them rise into ramparts, towers, gatehouses, cloisters
and courtyards as the page recognizes their shapes. Each part gets a name and residents, and a
guidebook beside the island keeps a labeled plan and hints at the 30 forms there are to find.

    stet run --watch    # serves it at http://127.0.0.1:8080
    stet test --scripts # needs Node 22.15 or later, and Chromium
    stet prove

It's written in Stet, whose pages are experimental. It has only been tried in Chromium.

## Using it

- **Click** grass to lay a block, or a block to remove it. **Drag** to do the same to many. That works
  on the plan too. In both places, a press that slips by up to four pixels, or ten for a finger, is still
  a click. With the keyboard, use the arrows and Enter.
- A finger that sets off up or down the plan scrolls, on a screen of any size, and changes no stone. A
  second finger, anywhere on the page, gives up what the first was drawing.
- Scroll, pinch or press + and − to zoom. Drag the sea to move, or let the view follow the arrow keys.
  The toolbar undoes, turns the island, looks from above and brings on the night.
- **Castles** copies a link to yours, opens three finished ones, and clears the island. Whatever
  one of those or a link takes down is kept there under **Bring back**, even once Undo has forgotten it.
  If the browser can't save that copy, your castle stays standing, and the page says why and asks whether
  to take it down for good.
- Your castle and your discoveries are kept in the browser. A form counts as discovered when your own
  click or drag makes it, and not when you visit it.
- If the browser's graphics restart, every picture comes back by itself.

## Thick stone

A block is *thick* if it lies in a two-by-two square of stone. A *core* is a whole joined group of blocks
that each lie in a three-by-three square, and it's *square* if it's exactly three by three or four by
four. *Joined* and *against* mean by a side. For a thick block, the first of these that fits wins:

1. Two square cores of one size, level, one to three squares apart, with no stone between, are a **great
   gatehouse**. Its opening is a gate in every rule about yards and shelter.
2. A square core that's joined, through any stone, to another core with at least as many blocks is a
   **great tower**.
3. A whole joined group of thick blocks is one **cloister**, cores and all, if it rings from 1 to 36
   squares in all, built on or not, and has no block of 1 or 2. Only ground that a cloister rings can be a
   herb garden.
4. Any other core is a **keep**, or a **palace** if no stone that's joined to it can be reached from
   the open country.

The remaining thick blocks fall into joined pieces, and each piece is read by itself:

5. Against a block of a great tower or a great gatehouse, it's a **curtain wall**, whatever its shape.
6. Against a keep or a palace, with four blocks or fewer, it's a **forebuilding**.
7. Two by two, it's a **tower** or a kind of one, such as half of a gatehouse. Two by three, it's
   **stables**, and two by four or more, a **great hall**.
8. Otherwise it's a curtain wall if it spans eleven rows or eleven columns or more, and a **bastion** if not.

These rules have a limit. Stone that's three thick is always core, so a hall that's laid along a keep's
side becomes part of the keep. To stay a hall, it has to meet the keep end on.

Great towers and forebuildings are named as towers are. Saved castles and links hold only stones, so
they're read by these rules however old they are.

## Posterns

A **postern** is an empty square in a straight wall, as in `##.##`. It has two blocks in line on each of
two opposite sides, and no stone in the other six squares round it. The wall may run either way, and
needn't ring anything.

- **Its door is locked, so it counts as wall and not as a gate.** The ground behind it is still a yard,
  and what stands there is still sheltered. Cutting one in the wall of a bailey or a market leaves that
  yard its form and all its squares.
- **A courtyard still loses its name when a postern opens its wall,** as the brief requires. It keeps its
  squares, as a bailey. That goes for every kind of courtyard, and for the yards on both sides of the door.
  A postern that leads only back into the same yard opens nothing.
- **It doesn't help to make a market.** A yard that only a postern leads out of is a bailey, however many
  gatehouses stand in it.
- **It isn't a block.** It joins no stone, so the ramparts on its two sides are separate parts, and a click
  on it lays a block there.
- It's a part of one square, and gives the castle no rank.

Two blocks flank the gap in the first visit's castle, so that it's a plain gap and not a postern.

## Compass names

Ramparts, turrets, posterns, curtain walls and both kinds of gatehouse are named by the compass. A part's
*walls* are the part and all that's joined to it by sides, through stone, posterns and gates' openings.
It's named for where the middle of the rectangle round it lies, from the middle of the rectangle round
its walls. If its walls are just itself, the whole castle takes their place.

A part is *North* if it's over twice as far north as it is east or west, and so for *South*, *East* and
*West*. It's *Middle* if the two middles meet, and otherwise *North-east* or the like. A numeral tells
apart names that would be the same.

This rule has a limit. A plain gap parts walls, so where plain gaps cut a ring into pieces, each piece is
named within itself, and a "South rampart" can stand on the castle's north side.

## Where the brief was silent

- **A gate is an opening, wherever it leads.** A *yard* is ground that's shut in once the gates and
  posterns are. If you can walk from it to the shore or to another yard, through those but over no stone,
  it's a *bailey*, or a *market* if it has two gates or more and the walk needs no postern. That goes for
  the yards on both sides of a gate, so a ring within a ring has an inner and an outer bailey. A gatehouse
  that leads only back into the same yard, or up against stone, opens nothing.
- **A plain gap between two courtyards leaves one courtyard,** since its ring is still closed. A gap is
  plain if it's neither a gate nor a postern.
- **Blocks that only meet at a corner leave a gap,** which a walk can slip through, and the sea
  isn't a wall.
- **A moat, a tiltyard, an orchard and the gardens are kinds of courtyard,** and take its place where
  they fit. Where two forms fit and neither is a kind of the other, the earlier in
  [forms.stet](site/src/rules/forms.stet) wins.
- **The grandest part gives the castle its rank.** From the top: Palace, Castle (a keep, a great
  gatehouse, a great tower or a curtain wall), Abbey (a cloister), Town (a market), Fort (a gatehouse),
  Manor (a great hall), Priory (a chapel), Spire (a wizard's tower), Court (a courtyard of any kind),
  Redoubt (a bastion), Watch (a tower), Point (a lighthouse), Grange (a windmill), Farm (stables), Wall (a
  rampart) and Stones. The rest of the name comes from where that part stands. For a Castle, that's the
  first of its four that stands, and for a Court, it's a plain courtyard if there is one.
- **Blocks don't stack.** A form chooses its own height.
- **Every part has a resident.** If a building has only moat, stone and gateways beside it, one of its
  people stands on the roof.

## The rules, and what's proved

These are proved for every arrangement of blocks. So is that working out the parts always finishes and
never panics, given enough memory. [meanings.stet](site/src/rules/meanings.stet) says what *thin*,
*thick*, *core*, *tower*, *gate*, *postern* and *walk* mean, from nothing but where the stones are. A gate
is the opening of a gatehouse or of a great gatehouse. A walk can go through gates and posterns.

1. **The same blocks make the same castle.** They give the same parts and the same names, whatever order
   they were laid in. That the picture is the same too is only tested. It isn't proved that naming never
   panics.
2. **Each block belongs to exactly one part, and the most specific form wins.** A part is one whole,
   connected piece. Of the forms that are found to fit it, a special kind beats its general form, as a
   turret beats a rampart, and unrelated forms win in a fixed order. Finding which forms fit is proved
   only as far as the table below says.
3. **A courtyard loses its name when its wall is opened** to the outside, or by a gate or a postern to
   another yard. A plain gap between two courtyards just makes one larger courtyard. A yard is some kind
   of courtyard exactly when you can't walk from it to the shore or to another yard. All ground that's shut
   in by stone belongs to a yard, except for posterns and gates' openings. That the page shows the change
   at once, even in the middle of a drag, is only tested.

It's proved that each shape below gets that form or a kind of it, and that no other shape does. A gate's
opening is part of its gatehouse, though it isn't stone.

| Shape | Form | Its kinds that are only tested |
|-|-|-|
| A thin run of blocks | Rampart | Turret, windmill, chapel |
| A block with none beside it | Waystone | Well, stone circle |
| Thick stone | Bastion | Stables, great hall, keep, palace, cloister, great tower, curtain wall, forebuilding |
| A square of four with no thick stone beside it | Tower | Lighthouse, wizard's tower |
| Two level towers, one or two squares apart, with no stone between | Gatehouse | |
| Two level square cores of one size, one to three squares apart, with no stone between | Great gatehouse | |
| An empty square in a straight wall | Postern | |
| A yard with no way to the shore or to another yard | Courtyard | Moat, the gardens, tiltyard, orchard |
| Any other yard | Bailey | Market |

Three more things are proved:

- **A keep, a palace, a great tower or a great gatehouse takes only blocks that lie in a three-by-three
  square of stone.** Every such block goes to one of those four or to a cloister, even if it was laid as
  a hall along a keep's side. A great tower always stands on a square core.
- **Cutting a postern takes no square from the yards, and adds none.** A bailey or a market is still one
  of those two afterward, and each postern is a part of one square. It's only tested that a bailey stays
  a bailey and a market a market, that a postern makes no market, and that it shelters what's behind it.
- **A compass name is true within the part's walls.** A part that's named for the north has its middle
  north of the middle of its walls, or of the whole castle if it stands alone, and so for the other
  directions. A "Middle" part is in the very middle. Cutting a postern changes the compass word of no part
  that keeps its form and squares, though its numeral may change. Where "North" gives way to "North-east"
  is only tested, as are the numerals.

That newer forms leave saved castles alone is only tested: posterns change the parts of no castle that
has none, and the forms of thick stone change none that has no core and no curtain wall.

[plain_forms.tests](site/src/rules/plain_forms.tests) has a separate, plain statement of all 30 forms,
and compares every cell and part of 2,500 drawn islands with it. That's also what checks the few helpers
that the claims share with the code, such as which cells touch and where the shore is.

| Also proved | What that leaves unproved |
|-|-|
| A click changes one cell and no other. | Finding the cell under the pointer, and telling a click from a drag, a swipe or a pinch |
| A drag lays or clears a shortest line from each of its cells to the next, with no gap even at a corner, and changes nothing else. | Finding those cells, how straight the line is, and which pointer is dragging |
| A castle's code reads back as the same stones. A code is accepted if it's 121 hex digits, and not otherwise. | Saving the code or putting it in a link, and getting it out again. A browser that crashes, or has no room, can lose work |
| The square at a yard's heart has an ornament. | Finding that square, and which ornament it has |

Each form's residents are only tested, as are the castle's rank, the plan and its key, discoveries, undo,
the view, and that a castle is taken down only if it can be brought back or its owner agrees to lose it.
The drawings are tested for their order, their place, their height and a few pixels, and the plan's pale
labels for what lies behind them. They were otherwise checked by eye. [graphics.mjs](test/graphics.mjs)
wipes the built page's canvases, and checks that each picture comes back. Outside what's proved, indexes
and arithmetic are checked as the page runs.

## The code

| In site/src | |
|-|-|
| rules/ | From stones to named parts, with no vars or views. Start at [castle.stet](site/src/rules/castle.stet). proofs/ has the lemmas |
| picture/ | From parts to flat marks, also pure. art/ has the buildings, and life/ has what moves |
| page/ | The state, the handlers, the two canvases and the guidebook |

The page uses Stet's look, icons, tabs, menus, dialog, toasts, tooltips, shortcuts, extra/undo,
extra/gestures and the buttons of extra/zoomable. It leaves out `Zoomable` itself, whose drag and double
click move the picture, since here those lay stone. The key is a numbered list and the guidebook has a
fixed width, so there's no table and there are no panes.
