import test_tabs { BoundingBox, BrowserTab, css, role }
import ../helpers { click_plan, link_to, open_page, plan, store_castle, tally }
import ../rules/castle { Castle }
import ../rules/grid { Cell, CellSet, column, row }
import ../rules/islands { big_towers, citadel, doodle, drawn, thick_walls, wards }
import ../rules/samples { Sample }

with test_tabs

// Points where a cell was when the plan had this box. Pointing at the plan itself would follow it,
// and would scroll it into view.
fn aim_at(tab: BrowserTab, box: BoundingBox, x: F64, y: F64) {
  top = box.y - tab.bounding_box(css("main")).y
  tab.point_at(css("main"), box.x + box.width * x / 22.0, top + box.height * y / 22.0)
}

test "a click on the plan removes one block, though the guidebook is scrolled down to the key" {
  tab = open_page()
  tab.resize(1280, 650)
  click_plan(tab, 10, 13)
  tab.scroll_by(css(".guidebook"), 0.0, 100.0)
  box = tab.bounding_box(plan)
  aim_at(tab, box, 6.5, 12.5)
  tab.pointer_down()
  aim_at(tab, box, 6.6, 12.5)
  tab.pointer_up()
  expect tally(tab).starts_with("35 blocks")
}

test "the plan stays put as the key empties and fills, in any window and however far it's scrolled" {
  set_time_limit(120s)
  (width, height) = each((1280, 800), (1280, 600), (390, 700))
  rows_hidden = each(2.0, 19.0)
  tab = open_page(link_to(CellSet.drawn(["#.##.###.##", "..##.###"], top: 20)))
  tab.resize(width, height)
  unscrolled = tab.bounding_box(plan)
  tab.scroll_by(role(:tab, "Help"), 0.0, unscrolled.y + unscrolled.height * rows_hidden / 22.0)
  box = tab.bounding_box(plan)
  for left in ["0 blocks", "22 blocks"] {
    aim_at(tab, box, 0.5, 20.5)
    tab.pointer_down()
    for (x, y) in [(10.5, 20.5), (10.5, 21.5), (0.5, 21.5)] {
      aim_at(tab, box, x, y)
      expect tab.bounding_box(plan) == box
    }

    tab.pointer_up()
    expect tally(tab).starts_with(left) and tab.bounding_box(plan) == box
  }
}

fn contains(outer: BoundingBox, inner: BoundingBox) -> Bool {
  outer.x <= inner.x
    and inner.x + inner.width <= outer.x + outer.width
    and outer.y <= inner.y
    and inner.y + inner.height <= outer.y + outer.height
}

// Chromium rounds a label's box out to whole squares on every side but the left. So this takes the
// left side from there, and the rest from the label's middle and the height of its font.
fn letter_boxes(tab: BrowserTab) -> List<BoundingBox> {
  (paper, rough) = (tab.bounding_box(plan), tab.bounding_boxes(css(".label")))
  size = paper.width / 22.0
  List.filled_by(rough.size, i => {
    label = css(".label:nth-of-type({i + 1})")
    middle = ["x", "y"].map(name => tab.attribute(label, name)?.to_float() else panic("no {name}"))
    (x, y) = (paper.x + middle[0] * size, paper.y + middle[1] * size)
    BoundingBox {
      x: rough[i].x,
      y: y - 0.45 * size,
      width: 2.0 * (x - rough[i].x),
      height: 0.9 * size,
    }
  })
}

test "the gatehouse's label has a plate under it, and the opening shows above and below" {
  tab = open_page(link_to(drawn("##.## ##.##")))
  (label, opening) = (letter_boxes(tab)[0], tab.bounding_box(css(".opening")))
  expect tab.texts(css(".label")) == ["1 Gatehouse"] and label.overlaps(opening)
  expect tab.count(css(".opening ~ .plate.gatehouse")) == 1
  plate = tab.bounding_box(css(".plate"))
  expect contains(plate, label)
  expect plate.y - opening.y >= opening.height / 5.0
  expect opening.y + opening.height - (plate.y + plate.height) >= opening.height / 5.0
}

fn boxes(tab: BrowserTab, selector: Str) -> List<BoundingBox> {
  if tab.count(css(selector)) == 0 { [] } else { tab.bounding_boxes(css(selector)) }
}

fn square_of(cell: Cell, paper: BoundingBox) -> BoundingBox {
  size = paper.width / 22.0
  BoundingBox {
    x: paper.x + F64(column(cell)) * size,
    y: paper.y + F64(row(cell)) * size,
    width: size,
    height: size,
  }
}

// Gates of both widths face both ways, alone, in a row and round a square.
const many_gates = CellSet.drawn([
  "##.##..##..##..##..##", "##.##..##..##..##..##", "", "", "", "##...##...##.##",
  "##...##...##.##", "", "##........##.##", "##...##...##.##", ".....##", "", "", "##..##",
  "##..##",
])

test "every pale label lies on its own part's stone or on a plate, and no plate hides an opening" {
  set_time_limit(120s)
  width = each(1280, 360)
  tab = open_page()
  tab.resize(width, 800)
  doodles = List.filled_by(8, i => if i % 2 == 0 { doodle(u32(i)) } else { wards(u32(i)) })
  citadels = [drawn(big_towers), drawn(thick_walls)] + List.filled_by(6, i => citadel(u32(i)))
  for stones in [many_gates] + Sample.all.map(it => it.stones()) + doodles + citadels {
    store_castle(tab, stones)
    castle = Castle.of(stones)
    (paper, labels, plates) = (tab.bounding_box(plan), letter_boxes(tab), boxes(tab, ".plate"))
    expect labels.size == castle.parts.size
    for i, part in castle.parts {
      // A yard's label is in dark italics, whose left side Chromium rounds out too.
      if part.form.is_yard() { continue }
      tinted = part.cells.filter(cell => stones.has(cell) or part.form == :postern)
      beneath = CellSet.matching(cell => square_of(cell, paper).overlaps(labels[i])).cells()
      is_legible =
        beneath.all(cell => tinted.has(cell)) or plates.any(it => contains(it, labels[i]))
      expect (part.form, is_legible) == (part.form, true)
    }

    for opening in boxes(tab, ".opening") {
      expect plates.sum(it => shared_area(it, opening)) <= 0.51 * opening.width * opening.height
    }
  }
}

fn shared_area(a: BoundingBox, b: BoundingBox) -> F64 {
  if not a.overlaps(b) { return 0.0 }
  (min(a.x + a.width, b.x + b.width) - max(a.x, b.x))
    * (min(a.y + a.height, b.y + b.height) - max(a.y, b.y))
}
