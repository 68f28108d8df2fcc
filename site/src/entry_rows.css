.cell { display: grid; overflow-wrap: anywhere }

/* A tablet has no room for a block's range. On a phone the rows are cards, which do. */
@media (48rem <= width <= 70rem) { .range { display: none } }
