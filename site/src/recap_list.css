.needs { display: grid; gap: .75rem; margin: 0; padding: 0; list-style: none }

.need {
  display: grid;
  grid-template-columns: minmax(0, 1fr) minmax(0, 1.2fr) 10.5rem;
  gap: .75rem 1.25rem;
  align-items: start;
  padding: 1rem 1.125rem;
  border: 1px solid var(--border);
  border-radius: var(--radius);
  background: var(--card);
}

.need > button, .need > .badge { justify-self: end }
.need h3 { font-size: 1.15rem; overflow-wrap: anywhere }
.need small { color: var(--muted-foreground) }
.need-idea, .need-count { display: grid; gap: .2rem }
.count { font-weight: 600 }

/* Those who missed the idea will hear it after all. */
.recapped { --lost: var(--primary); border-color: var(--primary) }
button[aria-pressed=true] { background: var(--primary); color: var(--primary-foreground) }

.later { grid-column: 1 / -1; padding-top: .65rem; border-top: 1px dashed var(--border); font-size: .9rem }
.later > p, .no-help { color: var(--muted-foreground) }
.later ul { display: grid; gap: .2rem; margin: .3rem 0 0; padding: 0; list-style: none }
.later li { display: flex; flex-wrap: wrap; justify-content: space-between; gap: 0 1rem }
.later > button { margin-top: .3rem }
.change { color: var(--primary-text); font-weight: 600; font-variant-numeric: tabular-nums }

@media (max-width: 40rem) {
  .need { grid-template-columns: minmax(0, 1fr) auto }
  .need-count { grid-area: 2 / 1 / 3 / -1 }
}
