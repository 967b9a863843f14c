.workload { padding-top: 0.8rem; border-block: 1px solid var(--border) }
h2 { margin: 0 }

/* The row scrolls in place of wrapping, so that a refund never moves the letters below it. */
ul { display: flex; gap: 1.75rem; min-height: 4rem; margin: 0; padding: 0; overflow-x: auto }
li { display: flex; flex: none; align-items: center; gap: 0.6rem; margin: 0; line-height: 1.3 }
li div { display: grid }
