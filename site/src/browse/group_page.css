h2 { margin: 0 }
.card > p { margin: 0.25rem 0 1rem }

.membership {
  display: grid;
  grid-template: "person years verdict" / 14rem minmax(0, 1fr) 10.5rem;
  column-gap: 1rem;
  margin: 0;
  padding-inline: 0.5rem;
  border-radius: var(--radius);
}
.membership.chosen { background: var(--selected) }

.years { grid-area: years; display: grid; grid-template-columns: 100%; padding: 0; background: none }
button.years { min-height: 3rem; border-radius: 0 }
button.years:hover { background: var(--muted) }

.verdict { grid-area: verdict; display: flex; align-items: center; justify-content: space-between }

@media (max-width: 48rem) {
  .membership { grid-template: "person verdict" "years years" / minmax(0, 1fr) auto; padding-block: 0.4rem }
  button.years { min-height: 0; margin-top: 0.3rem }
  .verdict { flex-direction: column; align-items: end; max-width: 6.5rem; text-align: end }
}
