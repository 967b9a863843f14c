input { width: 100% }

.gauge { height: 0.75rem; border-radius: 1rem; background: var(--secondary) }
.gauge div { height: 100%; border-radius: inherit; background: var(--warmth); transition: width 0.15s }

.sum { font: 1.1rem var(--font-heading) }
