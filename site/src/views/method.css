.method {
  --face-size: 26px;
  display: grid;
  grid-template-columns: repeat(auto-fit, minmax(min(100%, 26rem), 1fr));
  gap: 0.75rem;
  font-size: 1rem;
}

.method > .padded { padding: clamp(1rem, 3vw, 2rem); }
h2 { font: 600 1.35rem/1.15 var(--font-heading); }
section > * { margin: 0; }
label { font-size: inherit; }
input[type="range"] { width: 100%; }
article > * { margin: 0 0 0.6rem; }
article > h2:not(:first-child) { margin-top: 1.75rem; }
dl { display: grid; grid-template-columns: auto 1fr; gap: 0.5rem 0.75rem; }
dt, dd { margin: 0; }
.verdict { min-height: 3em; padding-top: 1rem; border-top: 1px solid var(--border); }
