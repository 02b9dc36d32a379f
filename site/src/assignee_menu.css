/* It has to be above the link that covers its row. */
.assignee-menu { position: relative; display: inline-flex; align-items: center; gap: .25rem; text-align: start }
