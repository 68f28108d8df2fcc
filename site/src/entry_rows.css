.cell { display: grid; overflow-wrap: anywhere }
