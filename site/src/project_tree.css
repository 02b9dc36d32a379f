.project-tree { max-height: calc(100dvh - 9rem); padding: .5rem }
