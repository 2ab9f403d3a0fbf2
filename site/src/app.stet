import widgets/dialog
import widgets/shortcuts
import widgets/tabs
import widgets/toasts
import widgets/tooltips
import ./explorer
import ./views/editor { Editor, edit_place }
import ./views/method { Method }
import ./views/record_tables { PlaceTable, ShipmentTable }
import ./views/toolbar { Toolbar }
import ./views/trace { Trace }
import ./views/warnings { Warnings }
import ./workspace { HistoryStep }

table Screen | title: Str {
  trace      | "Trace"
  shipments  | "Shipments"
  places     | "Places"
  method     | "How it works"
}

const commands = [
  shortcuts.Command { id: HistoryStep.undo, label: "Undo", keys: "mod+z" },
  shortcuts.Command { id: HistoryStep.redo, label: "Redo", keys: "mod+shift+z" },
]

var screen = Screen.trace
var listener = shortcuts.Listener()

view Page() {
  <div
    on.keydown={if @listener.press(event, commands) is some(step) { workspace.step_history(step) }}
  >
    <Masthead/>
    <main>
      <tabs.Tabs
        id="screens"
        aria-label="Screens"
        items={Screen.all}
        selected={@screen}
        on.select={@screen = value}
      >
        view label(item) { {item.title} }
      </tabs.Tabs>
      <tabs.Panel id="screens" class="screen">
        <Warnings/>
        match @screen {
          :trace => if explorer.trail is some(trail) {
            <Trace trail={trail}/>
          } else {
            <NothingToTrace/>
          }
          :shipments => <div class="surface padded"><ShipmentTable/></div>
          :places => <div class="surface padded"><PlaceTable/></div>
          :method => <Method/>
        }
      </tabs.Panel>
    </main>
    <Editor/>
    <dialog.ConfirmDialog/>
    <toasts.ToastList/>
    <tooltips.Tooltips/>
  </div>
}

view Masthead() {
  <header class="masthead">
    <hgroup>
      <h1>"The Ranch Before the Ranch"</h1>
      <p>"Follow cattle backward, from the meatpacking plant to the cleared forest."</p>
    </hgroup>
    <Toolbar/>
  </header>
}

view NothingToTrace() {
  <div class="surface empty">
    <h2>"There's no plant to trace from"</h2>
    <p>"Load your records, or add a meatpacking plant and the ranches that supply it."</p>
    <button on.click={edit_place(none)}>"Add a place"</button>
  </div>
}
