.project-tree { max-height: calc(100dvh - 9rem); padding: .5rem }
p { margin: .5rem; font-size: .8125rem }
