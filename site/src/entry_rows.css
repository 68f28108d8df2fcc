.cell { display: grid; overflow-wrap: anywhere }

/* A tablet has no room for the small print. On a phone the rows are cards, which do. */
@media (48rem <= width <= 70rem) { small { display: none } }
