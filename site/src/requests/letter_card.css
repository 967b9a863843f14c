.letter {
  display: grid;
  grid-template-rows: auto 1fr auto;
  gap: 0.8rem;
  margin: 0;
  padding: 1.3rem 1rem 0.8rem;
  border: 1px solid var(--border);
  border-radius: 4px;
  background: var(--edge, none) top / 100% 6px no-repeat var(--card);
  box-shadow: 0 8px 18px -14px #40200a80;
}

/* The letter to send next has the edge of an airmail envelope. */
.next { --edge: repeating-linear-gradient(-45deg, #c8502a 0 10px, transparent 0 18px, #3f6796 0 28px, transparent 0 36px) }
.next .eyebrow { color: var(--primary-text) }

.status-agreed { --edge: linear-gradient(var(--success-mark) 0 0) }
.status-agreed .eyebrow { color: var(--success) }

.status-declined { --edge: linear-gradient(var(--destructive) 0 0) }
.status-declined .eyebrow { color: var(--destructive) }

.status-canceled { border: 1px dashed var(--input); background: none; box-shadow: none }
.status-canceled .words { color: var(--muted-foreground) }
.status-canceled h3 { text-decoration: line-through }

.address { display: flex; align-items: center; gap: 0.7rem }
.words { padding-top: 0.8rem; border-top: 1px solid var(--border); font: 1rem / 1.42 var(--font-heading) }
.words h3 { margin: 0; font-size: 1rem }
.words p { margin: 0.6em 0 0; white-space: pre-line }
.row { --gap: 0.25rem }
