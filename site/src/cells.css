.cell { display: grid; overflow-wrap: anywhere }

/* On a tablet, a crowded table has no room for a block's range. On a phone the rows are cards, which do. */
@media (48rem <= width <= 70rem) { .crowded .range { display: none } }
