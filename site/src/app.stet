import ./explorer
import ./views/trace { Trace }

view Page() {
  <div>
    <Masthead/>
    <main>
      if explorer.trail is some(trail) { <Trace trail={trail}/> }
    </main>
  </div>
}

view Masthead() {
  <header class="masthead dark">
    <hgroup>
      <h1>"The Ranch Before the Ranch"</h1>
      <p>"Follow cattle backward, from the meatpacking plant to the cleared forest."</p>
    </hgroup>
  </header>
}
