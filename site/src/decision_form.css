form { max-width: none; gap: .75rem }
legend { font-size: 1rem; font-weight: 600 }
.choices { display: grid; grid-template-columns: 1fr 1fr; gap: .5rem; width: 100% }
.choice { width: auto; padding: .7rem .85rem; border: 1px solid var(--border); border-radius: .5rem; background: var(--card); font-weight: 600; cursor: pointer }
.keep:has(:checked) { border-color: var(--success); background: var(--success-soft) }
.withdraw:has(:checked) { border-color: var(--destructive); background: var(--destructive-soft) }
.starters:not(:has(button)) { display: none }
input[type=date] { max-width: 12rem }
