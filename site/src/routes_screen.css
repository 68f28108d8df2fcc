.lookup { display: flex; flex-wrap: wrap; align-items: end; gap: .5rem 1.25rem; background: color-mix(in srgb, var(--sky) 22%, var(--card)) }
label { flex: 0 1 16rem; font-weight: 600 }
.lookup p { margin: 0 0 .35rem; font-size: 1.05rem }
.buttons { padding-block: .25rem }
