.welcome { display: grid; gap: 1.25rem; padding: clamp(1.25rem, 4vw, 2.5rem); border: 1px solid var(--border); border-radius: 1rem; background: linear-gradient(160deg, var(--selected), var(--card) 65%) }
.welcome > * { margin: 0 }
.welcome > .button { justify-self: start }
.welcome > p { max-width: 36rem; font-size: 1rem }

ol { display: grid; gap: 1.25rem; margin: 0; padding: 0; list-style: none; counter-reset: step }
li { display: grid; grid-template-columns: auto 1fr; column-gap: 1rem; color: var(--muted-foreground); counter-increment: step }
li::before { content: counter(step); display: grid; grid-row: span 2; place-items: center; width: 2.25rem; height: 2.25rem; border-radius: 50%; background: var(--primary); color: var(--primary-foreground); font-weight: 600 }
li > a { justify-self: start; font-size: 1rem; font-weight: 600 }
