# The Castle Names Itself

Lay plain stone blocks on an island, and watch them rise into ramparts, towers, gatehouses, cloisters
and courtyards as the page recognizes their shapes. Each part gets a name and residents, and a
guidebook beside the island keeps a labeled plan and hints at the 25 forms there are to find.

    stet run --watch    # serves it at http://127.0.0.1:8080
    stet test           # needs Node 22.15 or later, and Chromium
    stet prove

It's written in Stet, whose pages are experimental. It has only been tried in Chromium.

## Using it

- **Click** grass to lay a block, or a block to remove it. **Drag** to do the same to many. That works
  on the plan too, and with the arrow keys and Enter.
- Scroll or pinch to zoom, and drag the sea to move. The toolbar undoes, turns the island, looks from
  above and brings on the night.
- **Castles** copies a link to yours, opens three finished ones, and clears the island.
- Your castle and your discoveries are kept in the browser. A form counts as discovered when your own
  click or drag makes it, and not when you visit it.

## Where the brief was silent

- **A gate is an opening.** Ground that's only closed off with the help of a gatehouse is a *bailey*,
  and not a courtyard. So a courtyard loses its name even if the gap makes a gatehouse.
- **Blocks that only meet at a corner leave a gap,** and the sea isn't a wall.
- **Opening a wall between two courtyards** leaves all that ground a courtyard, since its outer ring
  is still closed.
- **A moat, a tiltyard, an orchard and the gardens are kinds of courtyard,** and take its place where
  they fit. Where two forms fit and neither is a kind of the other, the earlier in
  [forms.stet](site/src/rules/forms.stet) wins.
- **Blocks don't stack.** A form chooses its own height.

## The rules, and what's proved

These are proved for every arrangement of blocks, provided that the survey of them finishes. That it
always does is only tested.

1. **The same blocks make the same castle.** They give identical parts, whatever order they're listed
   in. That the names and the picture come out the same too is only tested.
2. **Each block belongs to exactly one part, and the most specific form wins.** A block's form fits
   what the survey found there, and no more specific kind of that form does. That the survey measures
   shapes rightly, and that a part is one connected piece, is only tested.
3. **A courtyard loses its name when its wall is opened.** Ground that can be reached from the shore
   without crossing stone is never a courtyard of any kind. All other empty ground is one, unless it's
   part of a gatehouse. That the page shows the change at once, even in the middle of a drag, is only
   tested.

It's also proved that a click changes one cell and no other. Finding the cell under the pointer is only
tested, as are dragging, the plan and its key, discoveries, undo, saving and links. The drawings are
tested for their order, their place and a few pixels, and were otherwise checked by eye.

## The code

| In site/src | |
|-|-|
| rules/ | From stones to named parts, with no vars or views. Start at [castle.stet](site/src/rules/castle.stet) |
| picture/ | From parts to flat marks, also pure. art/ has the buildings, and life/ has what moves |
| page/ | The state, the handlers, the two canvases and the guidebook |

The page uses Stet's look, icons, tabs, menus, dialog, toasts, tooltips, shortcuts, extra/undo,
extra/gestures and the buttons of extra/zoomable. It leaves out `Zoomable` itself, whose drag and double
click move the picture, since here those lay stone. The key is a numbered list and the guidebook has a
fixed width, so there's no table and there are no panes.
