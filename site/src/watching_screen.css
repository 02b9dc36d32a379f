.own-tasks { display: grid; gap: .25rem; padding: .75rem 1rem }

ul { padding: 0; overflow: hidden; list-style: none }
li { display: flex; align-items: center; justify-content: space-between; gap: .5rem; margin: 0; padding: .625rem 1rem }
li + li { border-top: 1px solid var(--border) }

.folder { display: grid; grid-template-columns: auto minmax(0, 1fr); align-items: center; gap: 0 .625rem }
.folder small { grid-column: 2 }
.eye { color: var(--primary-text) }
.name { font-weight: 600; overflow-wrap: anywhere }
.ignored { color: var(--muted-foreground); background: var(--background) }
.ignored .name { font-weight: 400 }
.segmented { flex: none }

@media (width < 30rem) {
  li { padding-inline: .5rem }
  button { padding-inline: .375rem; font-size: .8125rem }
}
