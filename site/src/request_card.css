.request { display: flex; flex-direction: column; gap: .5rem; margin: 0; border-top: .4rem solid var(--border) }
.is-waiting { border-top-color: var(--sun) }
.is-approved { border-top-color: var(--mint) }
.is-declined, .is-revoked { border-top-color: var(--coral) }

p { margin: 0 }
h3 { font-size: 1.2rem }
.range { font-size: .85rem }
.note { padding: .6rem .8rem; border-radius: var(--radius); background: color-mix(in srgb, var(--coral) 20%, transparent) }
.foot { min-height: 1.9rem; margin-top: auto }
