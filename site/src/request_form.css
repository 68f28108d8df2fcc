.ask {
  display: grid;
  grid-template: "fields preview" 1fr "send preview" auto / minmax(0, 1fr) minmax(0, 1.1fr);
  gap: 1.25rem 2rem;
  max-width: none;
  padding: 2.1rem 1.75rem 1.75rem;
  background:
    linear-gradient(90deg, var(--coral) 20%, var(--sun) 0 40%, var(--mint) 0 60%, var(--sky) 0 80%, var(--lilac) 0) top / 100% .55rem no-repeat,
    var(--card);
  box-shadow: 0 1rem 2.5rem -1.5rem color-mix(in srgb, var(--primary) 45%, transparent);
}
.fields { grid-area: fields; display: grid; gap: 1.1rem; align-content: start }
label { font-weight: 600 }
input { height: auto; padding: .5em .6em; font: 600 1.4rem var(--font-mono) }
input::placeholder { opacity: .55 }
textarea { min-height: 5.5rem; font-weight: 400 }

.preview {
  grid-area: preview;
  align-self: stretch;
  display: grid;
  gap: .6rem;
  align-content: start;
  padding: 1.25rem;
  border-radius: 1rem;
  background: color-mix(in srgb, var(--lilac) 16%, transparent);
}
.preview > * { margin: 0 }
.guesses button { border: 1px solid var(--border); background: var(--card) }
.send { grid-area: send; justify-self: start; height: auto; margin: 0; padding: .7rem 1.4rem; font-size: 1.05rem; font-weight: 700 }

@media (max-width: 48rem) {
  .ask { grid-template: "fields" "preview" "send" / minmax(0, 1fr); padding: 1.6rem 1rem 1rem }
  .preview { padding: .9rem }
  .send { justify-self: stretch }
}
