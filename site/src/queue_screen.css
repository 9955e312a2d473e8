.queue { display: flex; gap: 3rem; align-items: start; justify-content: center; width: 100%; max-width: 75rem; margin-inline: auto; padding: 1.5rem 2rem 3rem }
.work { flex: 1; min-width: 0; max-width: 46rem }
aside { position: sticky; top: 4.75rem; order: -1; display: grid; gap: .75rem; flex: none; width: 22rem; padding-top: .25rem }

ul { max-height: calc(100dvh - 13rem); margin: 0; padding: 0; overflow: auto; list-style: none }
li > a { display: grid; grid-template-columns: minmax(0, 1fr) auto; column-gap: .5rem; align-items: center; padding: .5rem .75rem; border-radius: .5rem; color: inherit; line-height: 1.4; text-decoration: none; outline-offset: -2px }
li > a:hover { background: var(--secondary) }
li > a[aria-current] { background: var(--selected) }
li > a > :not(.badge) { overflow: hidden; text-overflow: ellipsis; white-space: nowrap }
li .badge { grid-area: 1 / 2 / 3 }

/* A phone shows the list under the welcome, and a flag by itself. */
@media (max-width: 56rem) {
  .queue { flex-direction: column; align-items: stretch; justify-content: start; gap: 2rem; padding: 1rem 1rem 2rem }
  .work { flex: none; max-width: none }
  aside { position: static; order: 0; width: auto }
  ul { max-height: none }
  .has-flag aside { display: none }
}
