import widgets/tabs
import widgets/toasts
import widgets/tooltips
import ./explorer
import ./views/editor { Editor }
import ./views/record_tables { PlaceTable, ShipmentTable }
import ./views/trace { Trace }

table Screen | title: Str {
  trace      | "Trace"
  shipments  | "Shipments"
  places     | "Places"
}

var screen = Screen.trace

view Page() {
  <div>
    <Masthead/>
    <main>
      <tabs.Tabs
        id="screens"
        aria-label="Screens"
        items={Screen.all}
        selected={@screen}
        on.select={@screen = value}
      >
        view label(item) { {item.title} }
      </tabs.Tabs>
      <tabs.Panel id="screens" class="screen">
        match @screen {
          :trace => if explorer.trail is some(trail) { <Trace trail={trail}/> }
          :shipments => <div class="surface padded"><ShipmentTable/></div>
          :places => <div class="surface padded"><PlaceTable/></div>
        }
      </tabs.Panel>
    </main>
    <Editor/>
    <toasts.ToastList/>
    <tooltips.Tooltips/>
  </div>
}

view Masthead() {
  <header class="masthead dark">
    <hgroup>
      <h1>"The Ranch Before the Ranch"</h1>
      <p>"Follow cattle backward, from the meatpacking plant to the cleared forest."</p>
    </hgroup>
  </header>
}
