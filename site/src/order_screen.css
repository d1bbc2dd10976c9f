.tally {
  position: sticky;
  top: .5rem;
  z-index: 2;
  display: flex;
  flex-wrap: wrap;
  align-items: center;
  gap: .5rem;
  padding: .9rem 1.125rem;
}

.tally > div { display: flex; flex: 1 1 20rem; flex-wrap: wrap; align-items: center; gap: .15rem .75rem }
.tally > button:not(.primary) { border: 1px solid var(--input) }
.tally strong { font: 600 1.4rem var(--font-heading) }
.tally :global(small) { flex-basis: 100% }

@media (max-width: 40rem) {
  .tally { position: static }
}
