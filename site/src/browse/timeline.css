.track {
  position: relative;
  display: block;
  align-self: stretch;
  min-height: 1.6rem;
  border-right: 1px solid var(--border);
  background-image: linear-gradient(to right, var(--border) 1px, transparent 0);
}
.track > span { position: absolute; top: calc(50% - 0.45rem); height: 0.9rem; border-radius: 4px }
.stay { background: var(--bar, light-dark(#cbbfb1, #5c5049)) }
.shared { background: var(--primary) }

.axis { display: flex; font-size: 0.72rem; color: var(--muted-foreground) }
.axis span { display: flex; flex: 1; justify-content: center; width: 0 }

@media (max-width: 48rem) {
  .minor { visibility: hidden }
}
