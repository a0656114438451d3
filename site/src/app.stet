// The page: the island on one side, and its guidebook on the other.
import widgets/dialog
import widgets/toasts
import widgets/tooltips
import ./page/building
import ./page/commands
import ./page/toolbar { Toolbar }
import ./page/plan { Plan }
import ./page/stage { Stage }
import ./rules/names { castle_name }

view Page() {
  <main class="light" on.keydown={commands.hear(event)}>
    <section class="island">
      <Stage/>
      <Title/>
      <Toolbar/>
    </section>
    <aside class="guidebook" aria-label="Guidebook"><Plan/></aside>
    <tooltips.Tooltips/>
    <toasts.ToastList/>
    <dialog.ConfirmDialog/>
  </main>
}

view Title() {
  live blocks = building.stones.cells().size.with_noun("block", "blocks")
  live parts = building.castle.parts.size.with_noun("named part", "named parts")

  <header class="title">
    <h1>"The Castle Names Itself"</h1>
    <h2>{castle_name(building.castle)}</h2>
    <p>"{@blocks} · {@parts}"</p>
  </header>
}
