.tally {
  position: sticky;
  top: .5rem;
  z-index: 2;
  display: flex;
  flex-wrap: wrap;
  align-items: center;
  gap: .5rem;
  padding: .9rem 1.125rem;
  border: 1px solid color-mix(in oklab, var(--primary) 25%, var(--background));
  border-radius: var(--radius);
  background: color-mix(in oklab, var(--primary) 8%, var(--background));
}

.tally > div { display: flex; flex: 1 1 20rem; flex-wrap: wrap; align-items: center; gap: .15rem .75rem }
.tally > button:not(.primary) { border: 1px solid var(--input) }
.tally strong { font: 600 1.4rem var(--font-heading) }
.tally small { flex-basis: 100%; color: var(--muted-foreground) }

@media (max-width: 40rem) {
  .tally { position: static }
}
