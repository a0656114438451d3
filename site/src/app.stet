// The page: the island on one side, and its guidebook on the other.
import widgets/dialog
import widgets/toasts
import widgets/tooltips
import ./page/building
import ./page/commands
import ./page/guidebook { Guidebook }
import ./page/presses
import ./page/stage { Stage }
import ./page/toolbar { Toolbar }
import ./rules/guide { lore }
import ./rules/names { castle_name }

view Page() {
  <main
    class="light"
    on.keydown={commands.hear(event)}
    on.pointerdown={presses.notice_second_finger(event)}
  >
    <section class="island">
      <Stage/>
      <Title/>
      <Caption/>
      <Toolbar/>
    </section>
    <Guidebook/>
    <tooltips.Tooltips/>
    <toasts.ToastList/>
    <dialog.ConfirmDialog/>
  </main>
}

// Says what's under the cursor.
view Caption() {
  <p class="caption" role="status">
    if building.cursor is some(cell) and building.castle.part_at(cell) is some(i) {
      <strong>{building.part_names[i]}</strong>
      " · {lore(building.castle.parts[i].form)}"
    } else {
      "Click or drag on the grass to lay stone. Click stone to remove it."
    }
  </p>
}

view Title() {
  live blocks = building.stones.cells().size.with_noun("block", "blocks")
  live parts = building.castle.parts.size.with_noun("named part", "named parts")

  <header class="title">
    <h1>"The Castle Names Itself"</h1>
    <h2>{castle_name(building.castle)}</h2>
    <p>"{@blocks} · {@parts}"</p>
  </header>
}
