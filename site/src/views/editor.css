.stays { display: grid; grid-template-columns: repeat(2, minmax(0, 1fr)); gap: 0.35rem 1rem; }
.stays small { grid-column: 1 / -1; }
