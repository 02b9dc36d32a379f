.subfolders { display: grid; grid-template-columns: repeat(auto-fill, minmax(10rem, 1fr)); gap: .75rem; margin: 0; padding: 0; list-style: none }
.subfolders li { margin: 0 }
.card { display: grid; gap: .5rem; padding: .75rem; color: inherit; text-decoration: none }
.card:hover { border-color: var(--primary) }
strong { display: flex; align-items: center; gap: .5rem; min-width: 0 }
strong span { overflow: hidden; text-overflow: ellipsis; white-space: nowrap }
progress { width: 100%; height: .25rem }

/* A long link in a name mustn't push the other columns out of sight. */
.row-link, span.muted { overflow-wrap: anywhere }
