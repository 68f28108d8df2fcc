@import "stet/look";

@palette { color: #7038e8 }

:root {
  --radius: .7rem;
  --font-size: 15px;
  --font-mono: ui-monospace, "SF Mono", "Cascadia Mono", Menlo, "DejaVu Sans Mono", monospace;

  /* The party colors are the same in light and dark, and always have --ink written on them. */
  --coral: #ff9d8a;
  --sun: #ffd84d;
  --mint: #6fe3b4;
  --sky: #7ccbff;
  --lilac: #cbb0ff;
  --ink: #231447;
}

body {
  min-height: 100dvh;
  background:
    radial-gradient(50rem 26rem at 0 0, color-mix(in srgb, var(--lilac) 24%, transparent), transparent),
    radial-gradient(46rem 26rem at 100% 0, color-mix(in srgb, var(--sun) 18%, transparent), transparent),
    var(--background);
  background-repeat: no-repeat;
}

h1 { font-weight: 800 }

.brand { display: flex; align-items: center; gap: .55rem; font-size: 1.1rem; font-weight: 800; color: inherit; text-decoration: none; white-space: nowrap }
.logo { display: grid; grid-template: repeat(2, .7rem) / repeat(2, .7rem); gap: 2px; rotate: -8deg }
.logo i { border-radius: 3px; background: var(--coral) }
.logo i:nth-child(2) { background: var(--sun) }
.logo i:nth-child(3) { background: var(--mint) }
.logo i:nth-child(4) { background: var(--sky) }

.account-link { display: flex; align-items: center; gap: .5rem; color: inherit; text-decoration: none }
.account-link .wide-only { max-width: 14rem; overflow: hidden; text-overflow: ellipsis; white-space: nowrap }
.cidr { font-family: var(--font-mono); font-weight: 600; white-space: nowrap }
@media (max-width: 66rem) { .account-link .wide-only { display: none } }
.refusal { max-width: 36rem; margin: 4rem auto; padding-inline: 1rem }
.request-grid { display: grid; grid-template-columns: repeat(auto-fill, minmax(min(22rem, 100%), 1fr)); gap: 1rem; padding: 0; list-style: none }
.written { white-space: pre-line; overflow-wrap: anywhere }

/* The end of an email address says whose it is, so a long one mustn't be cut off. */
dialog h2, .alert, .lookup p { overflow-wrap: anywhere }

/* A notice and a question are plain text, so only room keeps a line from ending inside an address. */
.toasts, dialog.confirm { width: max-content; min-width: min(21rem, 100vw - 2.4rem); max-width: min(64rem, 100vw - 2.4rem) }
dialog.confirm p { width: 0; min-width: 100% }

.buttons { display: flex; flex-wrap: wrap; justify-content: end; gap: .5rem }
.short-form { max-width: 30rem }

.sign-in { width: 100%; max-width: 24rem; margin-inline: auto }
.signed-out { visibility: hidden }
.sign-in-again { width: 26rem; border: 0; background: none; box-shadow: none }
.sign-in-again[open] { display: grid; gap: 1rem }
.sign-in-again > .row { order: -1 }
.sign-in-again::backdrop { background: var(--background) }
fieldset[name=code] { display: contents }
