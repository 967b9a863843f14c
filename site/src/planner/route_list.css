.routes { display: grid; gap: 0.6rem }

.route { border: 1px solid var(--border); border-radius: 14px; background: var(--card) }
.route:hover { border-color: var(--input) }
.route.open { border-color: var(--primary); box-shadow: 0 8px 24px -14px #b8481c80 }

.summary {
  display: flex;
  align-items: center;
  justify-content: space-between;
  gap: 0.75rem;
  width: 100%;
  margin: 0;
  padding: 0.7rem 1rem;
  border-radius: inherit;
  text-align: start;
  white-space: normal;
}
.words { display: grid; gap: 0.15rem }
.names { font: 600 1.08rem / 1.25 var(--font-heading) }

.score { display: grid; justify-items: end; white-space: nowrap }
.score b { font: 600 1.7rem / 1 var(--font-heading); color: var(--warmth) }
.score small { font-size: 0.7rem; color: var(--muted-foreground) }

.chain { margin: 0; padding: 0.8rem 1rem; border-top: 1px solid var(--border); list-style: none }
.chain li { margin: 0 }
.commit { margin: 0; padding: 0 1rem 0.9rem }
.stop, .hop, .commit { display: flex; align-items: center; justify-content: space-between; gap: 0.5rem }

/* The line runs from the middle of one face to the middle of the next. */
.hop {
  margin-inline-start: calc(1.125rem - 1.5px);
  padding-block: 0.45rem;
  padding-inline-start: 1.73rem;
  border-inline-start: 3px solid var(--warmth);
}

.forgone {
  margin: 0;
  padding: 0.7rem 1rem;
  border: 1px dashed var(--input);
  border-radius: 14px;
  font-size: 0.85rem;
  color: var(--muted-foreground);
}
