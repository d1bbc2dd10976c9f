.offer {
  display: flex;
  flex-wrap: wrap;
  align-items: center;
  gap: .6rem 1rem;
  padding: 1rem 1.125rem;
}

.offer ol { display: grid; flex-basis: 100%; gap: .25rem; margin: 0; padding: 0; list-style: none }
.offer li { display: flex; align-items: center; gap: .5rem }
.offer strong { flex: 1; font: 600 1.15rem var(--font-heading); overflow-wrap: anywhere }
.length, .offer li button { flex: none }
.total { flex: 1 1 14rem; margin: 0 }
.suggested-earlier { color: var(--primary-text); overflow-wrap: anywhere }

.suggested { display: flex; gap: .4rem; overflow-wrap: anywhere }
.suggested > :global(svg) { flex: none; margin-top: .2em }
.suggested:not(.muted), .promised { color: var(--primary-text) }
