.person { display: flex; align-items: center; gap: 0.7rem; min-width: 0; line-height: 1.3 }
.person small { display: block; color: var(--muted-foreground) }

.name { font-weight: 600; color: inherit; text-decoration: none }
.name:hover { text-decoration: underline }

.allowance {
  display: inline-flex;
  align-items: center;
  gap: 0.4rem;
  font-size: 0.78rem;
  font-variant-numeric: tabular-nums;
  white-space: nowrap;
  color: var(--muted-foreground);
}
.allowance.resting { color: var(--destructive) }

.pips { display: inline-flex; gap: 2px }
.pips i { width: 8px; height: 8px; border-radius: 50%; background: var(--success-mark) }
.pips i.spent { background: none; box-shadow: inset 0 0 0 1px var(--input) }

.strength {
  padding: 0.1rem 0.55rem;
  border-radius: 1rem;
  font-size: 0.78rem;
  font-weight: 600;
  white-space: nowrap;
  color: var(--warmth);
  background: color-mix(in srgb, var(--warmth) 10%, transparent);
}

.evidence { color: var(--muted-foreground) }
.evidence a { margin-inline-end: 0.25em; color: var(--foreground) }
.evidence span { display: inline-block }
