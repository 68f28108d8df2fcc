.cell { display: grid; overflow-wrap: anywhere }
.result { justify-items: start; gap: .2rem }
.decision { display: flex; flex-wrap: wrap; align-items: center; justify-content: end; gap: .75rem }
.decision .stack { flex: 1 1 18rem }
.decision p { margin: 0 }

/* On a phone the rows are cards, where a problem needs a line to itself. */
@media (width < 48rem) { .result { min-width: 16rem } }
