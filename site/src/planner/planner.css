.wish {
  display: flex;
  flex-wrap: wrap;
  align-items: baseline;
  gap: 0.1em 0.35em;
  font: clamp(1.3rem, 2.3vw, 1.9rem) / 1.3 var(--font-heading);
}

/* The fields read as blanks in the sentence. */
.wish select, .goal {
  field-sizing: content;
  width: auto;
  height: auto;
  padding-block: 0;
  padding-inline-start: 0;
  border: 0;
  border-bottom: 2px dotted var(--primary-text);
  border-radius: 0;
  box-shadow: none;
  font: inherit;
  font-weight: 600;
  color: var(--primary-text);
  background-color: transparent;
  cursor: pointer;
}
.goal:focus { min-width: 10.5em }
.goal::placeholder { font-weight: 400; font-style: italic }
.wish option, .wish :global(.floating-panel) { font: 0.9rem var(--font-sans); color: var(--foreground) }

.backstory { margin: 0.6rem 0 0; max-width: none }

.carrying-on { margin-top: 0.6rem; padding-inline-start: 0.7rem; border-inline-start: 3px solid var(--success-mark) }

.workspace { display: grid; grid-template-columns: 28rem minmax(0, 1fr); gap: 1.5rem; align-items: start }

@media (max-width: 62rem) {
  .workspace { grid-template-columns: minmax(0, 1fr) }
}
