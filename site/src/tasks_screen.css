main { display: grid; grid-template-columns: 19rem minmax(0, 1fr); gap: 2rem; width: 100%; max-width: 74rem; margin-inline: auto; padding: 1.5rem }
aside { position: sticky; top: 4.5rem; align-self: start }
article { --gap: 1.25rem; align-content: start }
article > * { --gap: .5rem }

header { display: flex; flex-wrap: wrap; align-items: center; justify-content: space-between; gap: .75rem }
.heading { display: grid; justify-items: start; gap: .25rem; overflow-wrap: anywhere }
.heading h1 { margin: 0 }
.heading nav, .heading a { color: var(--muted-foreground); text-decoration: none }
.heading a:hover { text-decoration: underline }
.reported { display: flex; align-items: center; gap: .375rem; font-size: .8125rem }

/* A phone gets about by the links to the folders above and below. */
@media (width < 56rem) {
  main { grid-template-columns: minmax(0, 1fr); padding: 1rem }
  aside { display: none }
}
