import ./views/buyer_cards { BuyerCards }

view Page() {
  <div>
    <Masthead/>
    <main>
      <h2 class="eyebrow">"How many of each buyer's cattle grazed on cleared land?"</h2>
      <BuyerCards/>
    </main>
  </div>
}

view Masthead() {
  <header class="masthead dark">
    <hgroup>
      <h1>"The Ranch Before the Ranch"</h1>
      <p>"Follow cattle backward, from the meatpacking plant to the cleared forest."</p>
    </hgroup>
  </header>
}
