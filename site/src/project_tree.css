.project-tree { max-height: calc(100dvh - 9rem); padding: .5rem; overflow: auto }
p { margin: .5rem; font-size: .8125rem }

/* A name is never cut short. If it's too long, the tree scrolls sideways. */
.project-tree :global(.tree-row) { width: max-content; min-width: 100%; --level: var(--depth) }

/* In a deep project the levels are closer together, and so is the line that shows a drop. */
.project-tree :global(.tree-row > *),
.project-tree :global(.tree-row)::before,
.project-tree :global(.tree-row)::after {
  --depth: calc(var(--level) * clamp(.3, 6 / var(--levels), 1));
}
