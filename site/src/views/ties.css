.tie-controls { outline: none }
.tie { display: grid; gap: 0.6rem; margin-block: 0.75rem; padding: 0.75rem 0.9rem; border: 1px solid var(--primary-text); border-radius: var(--radius); overflow-wrap: anywhere }
.tie p { margin: 0 }
.row { --gap: 0.5rem }
button { height: auto; max-width: 100%; padding-block: 0.35rem; white-space: normal; overflow-wrap: anywhere }
.set-aside { margin-block: 0.75rem }
