import icons { Icon }
import site
import widgets/dialog
import widgets/tabs
import widgets/tooltips
import ./erasing
import ./game
import ./ghost
import ./keys
import ./logbook
import ./nudging
import ./phone { Notices }
import ./sharing
import ./shield { Shield }
import ./surveyor
import ./views/controls { Controls }
import ./views/couples { CoupleTabs }
import ./views/goals { Goals }
import ./views/help { Help }
import ./views/map { AimMap }
import ./views/nudges { Nudges }
import ./views/pinned { Pinned }
import ./views/stage { Stage }
import ./views/throws { Throws }
import ./sling

const config = site.Config { base: "./", wasm: ["site/src/rules/encounter"] }

// Dots come only from a throw, a survey or a link's ghost, and go only by way of the function that
// asks first.
claim never uses logbook.add_throw except [game.throw]
claim never uses logbook.add_survey except [surveyor.throw_volley, ghost.pin_from_link]
claim never uses surveyor.throw_volley except [surveyor.throw_plan]
claim never uses surveyor.throw_plan except [surveyor.survey]
claim never uses logbook.erase except [erasing.erase]
claim never uses logbook.save except [logbook.add_throw, logbook.add_survey, logbook.correct]
claim never uses logbook.forget except [logbook.erase]

// Only a film's verdict changes a saved dot.
claim never uses logbook.correct except [game.correct_dots]
claim never uses game.correct_dots except [game.seek]

// A ghost comes only by pinning or from a link, and goes only by unpinning or clearing.
claim never uses ghost.save_pin except [ghost.pin, ghost.pin_from_link]
claim never uses ghost.pin_from_link except [sharing.follow_link]
claim never uses ghost.forget_pin except [ghost.unpin, ghost.unpin_if_cleared]

// Only a drag on the sky, or a nudge, throws without reading the fields.
claim never uses game.throw except [game.throw_from_fields, sling.release, nudging.nudge]

task open_link { await sharing.follow_link() }

view Page() {
  <div
    class="page dark"
    on.keydown={
      shield.note_key()
      keys.press(event)
    }
    on.pointerdown={shield.note_press(event)}
  >
    <header>
      <h1>"Cutting In on Stars"</h1>
      <CoupleTabs/>
      <div class="row tools">
        <button class="ghost" on.click={sharing.copy_link()}>
          <Icon name={icons.link}/>
          <span>"Share this aim"</span>
        </button>
        <Help/>
      </div>
    </header>
    <main>
      <tabs.Panel id="couples" class="ballroom">
        <section class="floor" aria-label="The encounter">
          <Stage/>
          <Nudges/>
          <Controls/>
        </section>
        <aside class="side">
          <AimMap/>
          <Pinned/>
          <Throws/>
        </aside>
        <Goals/>
      </tabs.Panel>
    </main>
    <Shield/>
    <dialog.ConfirmDialog/>
    <Notices/>
    <tooltips.Tooltips/>
  </div>
}
