.alert { display: block; margin-bottom: 1rem; }
.alert p { margin: 0; }
.shortfalls, .renamings { max-height: 5.5rem; margin: 0.25rem 0 0; overflow-y: auto; }
