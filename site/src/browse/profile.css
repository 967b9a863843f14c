.heading { --face-size: 4rem; --gap: 1rem }
.heading hgroup { flex: 1 1 12rem; margin: 0 }
.columns { --gap: 1rem; align-items: stretch }

.history { --bar: oklch(0.75 0.11 var(--hue)) }
.stint { display: grid; grid-template-columns: min(12rem, 42%) 1fr; align-items: end; gap: 0.75rem; margin: 0 }
.stint h2 { margin: 0 }
.stint > div { padding-block: 0.35rem; line-height: 1.3 }
.stint small { display: block }

.contacts {
  display: grid;
  grid-template-columns: repeat(auto-fill, minmax(min(20rem, 100%), 1fr));
  gap: 0.6rem;
  padding: 0;
}
.contacts li { display: grid; grid-template-columns: 1fr auto; align-items: center; gap: 0.5rem; margin: 0; padding: 0.8rem }
.contacts :global(.evidence) { grid-column: 1 / -1 }
