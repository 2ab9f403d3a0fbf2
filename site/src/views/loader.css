.loader { width: 56rem; max-width: calc(100vw - 2rem); }
.drop { padding: 1rem; border: 1.5px dashed var(--border); border-radius: var(--radius); }
.columns { --gap: 1rem; }
.problems { display: block; }
.problems p { margin: 0; }

textarea {
  height: min(15rem, 30vh);
  font: 0.8rem/1.5 ui-monospace, monospace;
  white-space: pre;
  field-sizing: fixed;
}
