import icons { Icon }
import site
import widgets/dialog
import widgets/tabs
import widgets/toasts
import widgets/tooltips
import ./keys
import ./sharing
import ./views/controls { Controls }
import ./views/couples { CoupleTabs }
import ./views/goals { Goals }
import ./views/help { Help }
import ./views/map { AimMap }
import ./views/stage { Stage }
import ./views/throws { Throws }

const config = site.Config { base: "./", wasm: ["site/src/rules/encounter"] }

task open_link { sharing.follow_link() }

view Page() {
  <div class="page dark" on.keydown={keys.press(event)}>
    <header>
      <h1>"Cutting In on Stars"</h1>
      <CoupleTabs/>
      <div class="row tools">
        <button class="ghost" on.click={sharing.copy_link()}>
          <Icon name={icons.link}/>
          <span>"Share this aim"</span>
        </button>
        <Help/>
      </div>
    </header>
    <main>
      <tabs.Panel id="couples" class="ballroom">
        <section class="floor" aria-label="The encounter">
          <Stage/>
          <Controls/>
        </section>
        <aside class="side">
          <AimMap/>
          <Throws/>
        </aside>
        <Goals/>
      </tabs.Panel>
    </main>
    <dialog.ConfirmDialog/>
    <toasts.ToastList/>
    <tooltips.Tooltips/>
  </div>
}
