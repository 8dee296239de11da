.long { grid-template-columns: minmax(0, 1fr) }
.long hgroup { outline: none; overflow-wrap: anywhere }
