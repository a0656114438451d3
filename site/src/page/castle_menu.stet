// The menu for whole castles: sharing one, visiting another, and starting again.
import browser
import icons { Icon }
import router
import widgets/dialog
import widgets/menus
import widgets/toasts
import ../rules/castle { Castle }
import ../rules/code
import ../rules/grid { CellSet }
import ../rules/names { castle_name }
import ../rules/samples { Sample }
import ./building

pub view CastleMenu() {
  <menus.Menu class="ghost" aria-label="Castles">
    view label() {
      <Icon name={icons.castle}/> <span class="wide-only">"Castles"</span>
    }
    <menus.MenuItem on.click={share()}>"Copy a link to this castle"</menus.MenuItem>
    for sample in Sample.all {
      <menus.MenuItem on.click={move_in(sample.stones())}>"Visit {sample.title}"</menus.MenuItem>
    }
    <menus.MenuItem on.click={move_in(CellSet())}>"Clear the island"</menus.MenuItem>
  </menus.Menu>
}

action share() {
  skip if running

  here = window.location
  link = "{here.origin}{here.pathname}?castle={code.encode(building.stones)}"
  if await Clipboard.write(link) {
    toasts.show("Link copied. Whoever opens it will see this same castle.")
  } else {
    toasts.show("This browser wouldn’t copy the link.", kind: :error)
  }
}

// The link is taken out of the address, so that a reload doesn't open it over later work.
task open_link {
  text = router.query("castle") else return
  router.replace("?")
  if code.decode(text) is some(stones) {
    move_in(stones)
  } else {
    toasts.show("That link is damaged, so its castle can’t be opened.", kind: :error)
  }
}

// This asks first if it would replace someone's own work.
action move_in(stones: CellSet) {
  skip if running

  if stones == building.stones { return }
  if is_own_work(building.stones) {
    question = "Take down {castle_name(building.castle)}?"
    detail = "The island has room for one castle. Undo brings yours back, until you leave the page."
    if not await dialog.confirm(
      question,
      detail: detail,
      accept: "Take it down",
      decline: "Keep it",
    ) {
      return
    }
  }

  building.replace_stones(stones)
}

fn is_own_work(stones: CellSet) -> Bool {
  not stones.is_empty()
    and stones != samples.starter
    and not Sample.all.any(sample => sample.stones() == stones)
}
