.welcome {
  display: grid;
  grid-template-columns: repeat(auto-fit, minmax(min(22rem, 100%), 1fr));
  gap: 3rem;
  align-content: center;
  align-items: center;
  max-width: 68rem;
  min-height: 100dvh;
  margin-inline: auto;
  padding: 2rem 1.25rem;
}
.stack { --gap: 1.5rem }
h1 { font-size: clamp(2.1rem, 5vw, 3.4rem); line-height: 1.05; font-weight: 800 }
p { font-size: 1.125rem; color: var(--muted-foreground) }

.bunting { display: flex; gap: .6rem; font: 700 clamp(1.1rem, 3vw, 1.7rem) var(--font-mono) }
.bunting span { padding: .5em .6em; border-radius: .5em; color: var(--ink); rotate: -4deg }
.bunting span:nth-child(even) { rotate: 4deg }
.bunting span:nth-child(1) { background: var(--coral) }
.bunting span:nth-child(2) { background: var(--sun) }
.bunting span:nth-child(3) { background: var(--mint) }
.bunting span:nth-child(4) { background: var(--sky) }
.bunting span:nth-child(5) { background: var(--lilac) }
