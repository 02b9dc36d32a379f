h2 { margin-block: .5rem .75rem; font-size: 1rem }
ol { display: grid; gap: .75rem; margin: 0; padding: 0; list-style: none }
li { display: grid; grid-template-columns: auto minmax(0, 1fr); align-items: center; gap: 0 .75rem; margin: 0 }
li > div { grid-column: 2 }
