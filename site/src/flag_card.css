.flag-card { display: grid; grid-template-columns: minmax(0, 1fr); gap: 1.25rem; max-width: 46rem; overflow-wrap: anywhere }
.subject { display: flex; gap: .85rem; align-items: center }
.subject :global(.avatar) { flex: none; width: 3rem; height: 3rem; font-size: 1rem }
h1 { font-size: 1.4rem }
.saved-decision { display: grid; gap: .5rem }
blockquote { margin: 0; padding-inline-start: .75rem; border-inline-start: 3px solid var(--border); color: var(--foreground); white-space: pre-wrap }
