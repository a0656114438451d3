// The page: the island on one side, and its guidebook on the other.
import ./page/building
import ./page/plan { Plan }
import ./page/stage { Stage }
import ./rules/names { castle_name }

view Page() {
  <main class="light">
    <section class="island">
      <Stage/>
      <Title/>
    </section>
    <aside class="guidebook" aria-label="Guidebook"><Plan/></aside>
  </main>
}

view Title() {
  live blocks = building.stones.cells().size.with_noun("block", "blocks")
  live parts = building.castle.parts.size.with_noun("named part", "named parts")

  <header class="title">
    <h1>"The Castle Names Itself"</h1>
    <h2>{castle_name(building.castle)}</h2>
    <p>"{@blocks} · {@parts}"</p>
  </header>
}
