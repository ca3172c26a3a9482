@import "stet/look";

/* Indigo dye on undyed wool. The build works out the page's other colors from this one. */
@palette { color: #3f4a9c; gray: warm }

:root {
  --font-heading: "Iowan Old Style", "Palatino Linotype", Palatino, Georgia, serif;
  --pale-yarn: color-mix(in oklab, var(--primary-text) 50%, var(--background));
  --edge-yarn: #d9b36c;
  --chalk: #d2572b;
}

/* The frame */
.me { display: flex; align-items: center; gap: .5rem; color: inherit; text-decoration: none; line-height: 1.15 }
.me small { display: block; color: var(--muted-foreground); text-transform: capitalize }
.back { display: inline-flex; align-items: center; color: inherit; text-decoration: none }
.back:hover { color: var(--primary-text) }
@media print { .back, .buttons, .me, .me + button { display: none } }
td small { display: block; color: var(--muted-foreground) }
.note { white-space: pre-line; overflow-wrap: anywhere }

/* Forms */
.short-form { max-width: 30rem }
.long-form { max-width: 46rem }
.fields { display: grid; grid-template-columns: repeat(auto-fit, minmax(8rem, 1fr)); gap: .75rem; align-items: start }
legend { font-weight: 600 }
.fit { display: grid; gap: .375rem }
.fit:empty { display: none }

.picker [role=option] { display: flex; justify-content: space-between; gap: 1rem }

/* A task, with its sample beside it */
.work { display: grid; grid-template-columns: minmax(0, 1fr) 22rem; grid-template-rows: auto 1fr; gap: 1.25rem; align-items: start }
.work :is(form, .alert) { max-width: none }
.work > aside { position: sticky; top: 4.5rem; grid-area: 1 / 2 / span 2 }
.work > :not(aside) { grid-column: 1 }
.work details.card { padding-block: .25rem }
.work details.card[open] { padding-bottom: 1.25rem }
@media (width < 60rem) {
  .work { grid-template-columns: minmax(0, 1fr) }
  .work > aside { position: static; grid-area: auto }
}
footer .pass { order: -1 } /* so that it doesn't appear where the other button was */
.result .segmented { justify-self: start }
.readings { display: grid; grid-template-columns: 1fr 1fr; gap: 1rem; margin: 0; padding-top: .875rem; border-top: 1px solid var(--border) }
.readings dt { color: var(--muted-foreground) }
.readings dd { margin: 0 }
.readings dt + dd { font-size: 1.05rem; font-weight: 600 }

/* The grading table. On a phone each row is a card, where the choices need a line of their own. */
.grading td:has(.counts) { flex: 1 1 19rem; vertical-align: top }
.grading td:has(.refusal)::before { display: none }

/* Signing in */
.welcome { display: flex; flex-wrap: wrap; place-content: center; align-items: center; gap: 2rem 5rem; min-height: 100dvh; padding: 1.5rem }
.welcome > :first-child { max-width: 26rem }
.welcome > :first-child svg { width: 3rem; height: 3rem; color: var(--primary-text) }
.welcome h1 { font-size: 2.75rem; line-height: 1.1 }
.welcome h1 + p { font-size: 1.125rem; color: var(--muted-foreground) }
.welcome .sign-in { margin-inline: 0 }
.sign-in { width: 100%; max-width: 24rem; margin-inline: auto }
.signed-out { visibility: hidden }
.sign-in-again { width: 26rem; border: 0; background: none; box-shadow: none }
.sign-in-again[open] { display: grid; gap: 1rem }
.sign-in-again > .row { order: -1 }
.sign-in-again::backdrop { background: var(--background) }
