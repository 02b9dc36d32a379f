.subfolders { display: grid; grid-template-columns: repeat(auto-fill, minmax(10rem, 1fr)); gap: .75rem; margin: 0; padding: 0; list-style: none }
.subfolders li { margin: 0 }
.card { display: grid; align-content: space-between; gap: .5rem; height: 100%; padding: .75rem; color: inherit; text-decoration: none }
.card:hover { border-color: var(--primary) }
strong { display: flex; align-items: center; gap: .5rem; overflow-wrap: anywhere }
progress { width: 100%; height: .25rem }
