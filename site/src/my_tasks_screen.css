/* A long link in a name mustn't push the other columns out of sight. */
.row-link, span.muted { overflow-wrap: anywhere }
