h2 { margin: .75rem 0 .5rem; font-size: 1rem; overflow-wrap: anywhere }
.yours h2 { display: flex; align-items: center; gap: .375rem; color: var(--primary-text) }
ul { margin: 0; padding: 0; list-style: none }

.entry {
  display: grid;
  grid-template-columns: minmax(0, 2fr) minmax(0, 3fr) auto;
  align-items: center;
  gap: .5rem 1.5rem;
  margin: 0;
  padding: .75rem 1rem;
}
.entry + .entry { border-top: 1px solid var(--border) }

.subject { display: grid; grid-template-columns: auto minmax(0, 1fr); align-items: center; gap: 0 .625rem }
.subject a { color: inherit; font-weight: 600; text-decoration: none; overflow-wrap: anywhere }
.subject a:hover { text-decoration: underline }
.subject small { grid-column: 2; overflow-wrap: anywhere }
/* Otherwise a right-to-left name would draw in the next one, and the number that starts the time. */
.author { display: inline-block }

.what { display: grid; gap: .375rem }
.effect { display: flex; align-items: center; gap: .375rem; margin: 0; font-size: .8125rem; font-weight: 600 }

@media (width < 48rem) {
  .entry { grid-template-columns: minmax(0, 1fr) auto; column-gap: .5rem }
  .what { grid-area: 2 / 1 / auto / -1; padding-inline-start: 1.625rem }
}
