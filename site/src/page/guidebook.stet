import widgets/shortcuts
import widgets/tabs
import ../rules/guide { chapters }
import ./building
import ./catalog { Catalog, Undiscovered }
import ./commands
import ./discoveries
import ./plan { Key, Plan }

type Section = plan | forms | help

pub view Guidebook() {
  var open = Section.plan

  // A plan that has gone would never hear the end of its stroke.
  fn turn_to(section: Section) {
    building.cancel_stroke()
    @open = section
  }

  <aside class="guidebook" aria-label="Guidebook">
    <tabs.Tabs
      id="sections"
      aria-label="Sections"
      items={Section.all}
      selected={@open}
      on.select={turn_to(value)}
    >
      view label(section) {
        match section {
          :plan => "Plan"
          :forms => "Forms found: {discoveries.found.size} of {chapters.size}"
          :help => "Help"
        }
      }
    </tabs.Tabs>
    <tabs.Panel id="sections">
      match @open {
        :plan => {
          <Plan/>
          <div class="under-plan">
            if discoveries.next is some(form) { <Undiscovered key={form} form={form}/> }
            <Key/>
          </div>
        }
        :forms => <Catalog/>
        :help => <Help/>
      }
    </tabs.Panel>
  </aside>
}

view Help() {
  <div class="help">
    <h3>"Building"</h3>
    <p>
      "Click the grass to lay a block, and click a block to remove it. Drag from grass to lay many, or from stone to remove many."
    </p>
    <p>
      "You can draw on the plan too, which helps when a tower is in the way. With the keyboard, tab to the island and use the arrows and Enter."
    </p>
    <h3>"Looking round"</h3>
    <p>
      "Scroll or pinch to zoom. To move the view, drag the sea, or drag with the right button or two fingers. On the island, + and − zoom too, and the view follows the arrow keys."
    </p>
    <shortcuts.Sheet commands={commands.listed}/>
  </div>
}
