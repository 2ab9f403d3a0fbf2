@import "stet/look";

@palette { color: #25603f; gray: warm }

:root {
  --font-heading: Charter, "Bitstream Charter", Cambria, "Noto Serif", "Liberation Serif", serif;
  --paper: light-dark(#f6f2e8, #141613);
  --canopy: light-dark(#7fb287, #3f7550);
  --soil: light-dark(#e8a071, #8f4a26);

  /* A certain link is red and solid, and a possible one is amber and broken, so color isn't needed. */
  --certain: light-dark(#b5351b, #ff8a6b);
  --possible: light-dark(#d18a06, #f0b440);
  --unlinked: light-dark(#8b968c, #77837a);
}

.is-certain { --tone: var(--certain); --tone-text: var(--certain); }
.is-possible { --tone: var(--possible); --tone-text: light-dark(#875700, #f0b440); }
.is-unlinked { --tone: var(--unlinked); --tone-text: var(--muted-foreground); }

html, body { background: var(--paper); }

.masthead, main { padding-inline: max(clamp(1rem, 3vw, 2rem), 50% - 45rem); }
main { padding-block: 0.5rem 3rem; }

.masthead {
  display: flex;
  flex-wrap: wrap;
  align-items: center;
  justify-content: space-between;
  gap: 0.75rem 2rem;
  padding-block: 1rem;
  background: #16301f;
}

.masthead > hgroup, .masthead > .row { background: none; color: #f6f2e8; }
.masthead h1 { font: 600 clamp(1.5rem, 4vw, 1.9rem)/1.15 var(--font-heading); }
.masthead hgroup p { color: #bccdbb; }

.eyebrow {
  color: var(--muted-foreground);
  font: 600 0.75rem/1.4 var(--font-sans);
  letter-spacing: 0.05em;
  text-transform: uppercase;
}

.surface {
  --background: var(--card);
  border: 1px solid var(--border);
  border-radius: var(--radius);
  background: var(--card);
  overflow-wrap: anywhere;
}

.surface.padded { padding: 1rem; }
.surface :is(th, td):first-child { padding-inline-start: 0.75rem; }
.screen { margin: 0; padding: 1rem 0 0; }
footer .apart { align-self: center; margin-inline-end: auto; }
