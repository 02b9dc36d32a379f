.filter .segmented { flex-wrap: wrap; height: auto }
.filter b { font-variant-numeric: tabular-nums; color: var(--muted-foreground) }

.empty { padding-block: 4rem }
.sun { width: 3rem; height: 3rem; color: var(--sunrise) }

/* This floats below the list, so that no button moves from under the pointer when it appears. */
.more { position: sticky; bottom: 1.5rem; display: grid; justify-content: center; pointer-events: none }

@media (width < 48rem) {
  .more { bottom: 5rem }
}
