.map { --bright: #ff2d87; --held: var(--sky); display: grid; grid-template-columns: minmax(0, 1fr); gap: .3rem; margin: 0; direction: ltr }
.is-clear { --bright: #ffb300 }
.own { --held: var(--mint) }

.plot { position: relative; isolation: isolate; padding-top: 1.5rem }
.lanes {
  display: grid;
  grid-template-columns: 100%;
  grid-auto-rows: 1.9rem;
  gap: 3px;
  min-height: 3.9rem;
  padding-block: 1.4rem .6rem;
  border-radius: .5rem;
  background: var(--muted);
}
.vacant { z-index: 1; place-self: center; margin: 0; padding-inline: .8rem; font-size: .8rem; color: var(--muted-foreground) }

.held {
  container-type: inline-size;
  grid-column: 1;
  display: flex;
  align-items: center;
  min-width: 3px;
  border-radius: .35rem;
  color: var(--ink);
  background: var(--held);
  box-shadow: inset 0 0 0 1px #23144738;
}

/* Half an address would mislead, so one that doesn't fit wraps out of sight. */
.label { z-index: 1; display: flex; flex-wrap: wrap; column-gap: .4rem; height: 1.25rem; overflow: hidden; padding-inline: .5rem; font-size: .8rem; line-height: 1.25rem; white-space: nowrap }
.label b { overflow: hidden; text-overflow: ellipsis }
@container (max-width: 4rem) { .label { display: none } }

/* A more specific route would still win, so it's drawn on top of the request. */
.more-specific { position: relative; z-index: 1 }

/* A block that goes on past the map's edge ends in a point. */
.runs-before { --before: .5rem }
.runs-after { --after: .5rem }
.runs-before, .runs-after {
  clip-path: polygon(var(--before, 0%) 0, calc(100% - var(--after, 0%)) 0, 100% 50%, calc(100% - var(--after, 0%)) 100%, var(--before, 0%) 100%, 0 50%);
}

/* The bar is solid at the top, and lets the blocks show through where it lies over them. */
.asked {
  position: absolute;
  inset-block: 1.5rem 0;
  border: 2px solid var(--bright);
  border-top-width: 1.1rem;
  border-radius: .45rem;
  background: color-mix(in srgb, var(--bright) 30%, transparent);
  box-shadow: 0 0 1rem color-mix(in srgb, var(--bright) 55%, transparent);
  pointer-events: none;
}
.flag { position: absolute; top: .1rem; font-size: .85rem }

.axis { display: flex; justify-content: space-between; font: .75rem var(--font-mono); color: var(--muted-foreground) }

.legend { display: flex; flex-wrap: wrap; gap: .15rem 1.2rem; margin: .2rem 0 0; padding: 0; font-size: .82rem; list-style: none }
.legend li { margin: 0; overflow-wrap: anywhere }
.legend li:not(.more)::before { content: ""; display: inline-block; width: .7rem; height: .7rem; margin-right: .4rem; border-radius: 3px; background: var(--held) }
.more { color: var(--muted-foreground) }
