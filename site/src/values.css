.kind { flex: none }
.folder { color: light-dark(#b7791f, #e5b567) }
.to-do { color: var(--muted-foreground) }
.in-progress { color: var(--primary-text) }
.blocked { color: var(--destructive) }
.done { color: var(--success) }

.person { display: inline-block; overflow-wrap: anywhere; text-decoration: inherit }
.person :global(svg) { display: inline; margin-inline-end: .25rem; vertical-align: -.15em }
/* As a box of its own, this isn't struck through with an old value. It's true today. */
.disabled { display: inline-block; white-space: pre; font-size: .8125rem }

.values { display: grid; gap: .375rem; margin: 0 }
.values > div { display: grid; grid-template-columns: 4.25rem minmax(0, 1fr); align-items: baseline }
dt { font-size: .8125rem; font-weight: 400; color: var(--muted-foreground) }
dd { margin: 0; overflow-wrap: anywhere }
del { color: var(--muted-foreground); background: none; text-decoration-color: color-mix(in srgb, currentColor 45%, transparent) }
ins { color: inherit; background: none; font-weight: 500; text-decoration: none }
/* In a box of its own, a name in any script is ordered apart from the arrow and the other side. */
del, ins, .note { display: inline-block; baseline-source: first }
.note, .note + del { white-space: pre-wrap }
.arrow { padding-inline: .25rem; color: var(--muted-foreground) }
