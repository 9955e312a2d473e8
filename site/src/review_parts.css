.review-progress { display: flex; gap: .75rem; align-items: center; white-space: nowrap }
.review-progress > .muted { min-width: 7.5rem }
.meter { display: flex; flex: 1; min-width: 5rem; height: .5rem; overflow: hidden; border-radius: .25rem; background: var(--accent) }
.carried { background: color-mix(in srgb, var(--primary) 45%, var(--accent)) }
.kept { background: var(--success-mark) }
.withdrawn { background: var(--destructive-fill) }
