.desk-card { --tone: var(--coral); display: grid; grid-template-columns: minmax(0, 1fr); gap: 1rem; margin: 0; border-inline-start: .45rem solid var(--tone) }
.is-clear { --tone: var(--mint) }

p { max-width: none; margin: 0 }
.heading { display: grid; grid-template-columns: repeat(auto-fit, minmax(min(22rem, 100%), 1fr)); gap: .75rem 2rem }
h2 { margin: 0; font-size: 1.5rem }
.range { font-size: .9rem }
.requester { display: grid; grid-template-columns: auto minmax(0, 1fr); gap: .7rem; align-items: start; overflow-wrap: anywhere }

.outcome { display: flex; flex-wrap: wrap; align-items: center; justify-content: end; gap: .75rem 1rem }
.verdict {
  flex: 1 1 26rem;
  display: grid;
  grid-template-columns: auto minmax(0, 1fr);
  gap: .7rem;
  align-items: center;
  padding: .7rem .9rem;
  border-radius: var(--radius);
  background: color-mix(in srgb, var(--tone) 24%, transparent);
  overflow-wrap: anywhere;
}
.verdict strong { display: block; font-size: 1.1rem }
.verdict :global(svg) { width: 1.5rem; height: 1.5rem }
