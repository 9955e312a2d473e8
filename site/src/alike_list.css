.alike { display: grid; grid-template-columns: minmax(0, 1fr); gap: .35rem }
.all { padding-inline: calc(.85rem + 1px); font-weight: 600 }

/* This doesn't scroll by itself, so that "Tick all" can't hide a name or a warning. */
ul { margin: 0; padding: .35rem .85rem; border: 1px solid var(--border); border-radius: .5rem; background: var(--card); list-style: none }
li { display: grid; padding-block: .25rem }
.notes { display: grid; padding-inline-start: 1.5rem }
