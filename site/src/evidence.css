.evidence { display: grid; gap: .85rem; padding: 1.25rem; border: 1px solid var(--border); border-radius: .75rem; background: var(--card) }
p { margin: 0 }
.headline { font-size: 1.3rem; letter-spacing: -.01em }

.crowd { display: flex; flex-wrap: wrap; gap: .35rem }
.dot { display: grid; place-items: center; width: 1.6rem; height: 1.6rem; border-radius: 50%; background: var(--secondary); color: var(--input) }
.dot.holder { background: var(--primary); color: var(--primary-foreground) }
.bar { flex: 1; height: 1rem; overflow: hidden; border-radius: .5rem; background: var(--accent) }
.bar > span { display: block; height: 100%; background: var(--primary) }

.groups { display: grid; grid-template-columns: repeat(3, minmax(0, 1fr)); gap: .5rem; margin: 0 }
.groups > div { display: grid; grid-template-rows: 1fr auto auto; padding: .6rem .75rem; border-radius: .5rem; background: var(--muted); color: var(--muted-foreground) }
.groups > .used { background: var(--selected); color: var(--foreground); box-shadow: inset 0 0 0 1px var(--primary) }
.groups dt { color: inherit; overflow-wrap: anywhere }
.groups dd { margin: 0; font-size: 1.05rem; font-weight: 600 }
.groups dd.use { font-size: .75rem; font-weight: 400 }
.groups .used dd.use { color: var(--primary-text); font-weight: 600 }
