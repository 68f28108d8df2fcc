dl { display: grid; gap: .3rem; margin: 0 }
dt { font-size: .8rem; font-weight: 700; letter-spacing: .06em; text-transform: uppercase; color: var(--muted-foreground) }
dd { white-space: nowrap; margin: 0 0 .6rem; font: 700 clamp(1.2rem, 5.4vw, 2rem) var(--font-mono) }

/* The tiles stay inline, so that an address can be copied or read aloud in one piece. */
.tile { display: inline-block; width: calc((100% - 3ch) / 4); padding-block: .3em; border-radius: .4em; text-align: center; color: var(--ink); transition: opacity .2s }
.tile:nth-of-type(1) { background: var(--coral) }
.tile:nth-of-type(2) { background: var(--sun) }
.tile:nth-of-type(3) { background: var(--mint) }
.tile:nth-of-type(4) { background: var(--sky) }
.blank .tile { opacity: .45 }

.size { margin: 0; color: var(--muted-foreground) }
.size strong { font-size: 1.3rem; color: var(--foreground) }
