// The menu for whole castles: sharing one, visiting another, starting again and going back.
import browser
import icons { Icon }
import router
import widgets/dialog
import widgets/menus
import widgets/toasts
import ../rules/castle { Castle }
import ../rules/code
import ../rules/grid { CellSet }
import ../rules/names { castle_name }
import ../rules/samples { Sample }
import ./archive
import ./building

pub view CastleMenu() {
  <menus.Menu class="ghost" aria-label="Castles">
    view label() {
      <Icon name={icons.castle}/> <span class="wide-only">"Castles"</span>
    }
    <menus.MenuItem on.click={share()}>"Copy a link to this castle"</menus.MenuItem>
    for sample in Sample.all {
      <menus.MenuItem on.click={move_in(sample.stones())}>"Visit {sample.title}"</menus.MenuItem>
    }
    <menus.MenuItem on.click={move_in(CellSet())}>"Clear the island"</menus.MenuItem>
    if not archive.castles.is_empty() { <ArchiveMenu/> }
  </menus.Menu>
}

view ArchiveMenu() {
  <menus.Submenu>
    view label() { "Bring back" }
    for i, stones in archive.castles key i {
      <menus.MenuItem on.click={move_in(stones)}>
        "{castle_name(Castle.of(stones))}, {stones.cells().size.with_noun("block", "blocks")}"
      </menus.MenuItem>
    }
  </menus.Submenu>
}

action share() {
  skip if running

  here = window.location
  link = "{here.origin}{here.pathname}?castle={code.encode(building.stones)}"
  if await Clipboard.write(link) {
    toasts.show("Link copied. Whoever opens it will see this same castle.")
  } else {
    toasts.show("This browser wouldn’t copy the link.", kind: :error)
  }
}

// The link is taken out of the address, so that a reload doesn't open it over later work.
task open_link {
  text = router.query("castle") else return
  router.replace("?")
  if code.decode(text) is some(stones) {
    move_in(stones)
  } else {
    toasts.show("That link is damaged, so its castle can’t be opened.", kind: :error)
  }
}

// This asks first if it would replace someone's own work.
action move_in(stones: CellSet) {
  skip if running

  if stones == building.stones { return }
  if archive.is_own_work(building.stones) {
    question = "Take down {castle_name(building.castle)}?"
    detail = "The island has room for one castle. You can bring yours back from the Castles menu."
    if not await dialog.confirm(
      question,
      detail: detail,
      accept: "Take it down",
      decline: "Keep it",
    ) {
      return
    }
  }

  // Another tab may change the castle while the question is open, and then it's asked again.
  var given_up: CellSet? = none
  while not building.replace_stones(stones, given_up) {
    given_up = building.stones
    if not await agrees_to_lose_castle() { return }
  }
}

fn agrees_to_lose_castle() -> Bool {
  await dialog.confirm(
    "Take down {castle_name(building.castle)} for good?",
    detail: "This browser’s storage is full or turned off, so the page can’t keep a copy to bring back.",
    accept: "Take it down for good",
    decline: "Keep it",
    is_destructive: true,
  )
}
