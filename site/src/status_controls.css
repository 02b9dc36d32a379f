.segmented { width: fit-content }

/* It has to be above the link that covers its row. */
.status-menu { position: relative; display: inline-flex; align-items: center; gap: .25rem }
