@import "stet/look";

@palette { color: #3f4fc4; gray: cool }

main.narrow > form { max-width: none }
label [role=combobox] { width: 100% }
.field { display: grid; gap: .375rem }
.two-lines { display: grid; min-width: 0; line-height: 1.35 }
.two-lines > small { color: var(--muted-foreground); font-weight: 400 }

/* On a tablet, an administrator's six links only fit in the bar without their icons. */
@media (48rem < width < 64rem) {
  .shell > header > nav svg, .shell > header .wide-only { display: none }
}

/* Signing in */
.porch { display: grid; gap: 1.5rem; align-content: center; max-width: 27rem; min-height: 90dvh; margin-inline: auto; padding: 1.5rem }
.porch > hgroup { display: grid; gap: .4rem; justify-items: center; text-align: center }
.porch > hgroup svg { width: 2.75rem; height: 2.75rem; color: var(--primary-text) }
.porch > hgroup strong { font-size: 1.6rem; letter-spacing: -.02em }
.porch h1 { font-size: 1.2rem }
.porch > :is(h1, a) { text-align: center }
.signed-out { visibility: hidden }
.sign-in-again { width: 26rem; border: 0; background: none; box-shadow: none }
.sign-in-again[open] { display: grid; gap: 1rem }
.sign-in-again > .row { order: -1 }
.sign-in-again::backdrop { background: var(--background) }
