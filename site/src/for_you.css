.next-talk {
  display: grid;
  grid-template-columns: repeat(auto-fit, minmax(min(19rem, 100%), 1fr));
  gap: 1rem 2rem;
  align-items: center;
  padding: 1.25rem 1.5rem;
}

.next-talk > *, .next-talk h2 { margin: 0 }
.next-talk > div { display: grid; gap: .3rem; justify-items: start }
.next-talk h2 { font-size: 1.6rem; overflow-wrap: anywhere }
.next-talk a { display: inline-flex; align-items: center; gap: .35rem; font-weight: 600 }
.next-talk small, .count, .note { color: var(--muted-foreground) }
.next-talk ul { display: grid; gap: .3rem; padding: 0; list-style: none }
.next-talk li { display: flex; align-items: center; gap: .75rem }
#catch-up > button { justify-self: start }
.idea { flex: 1 0 35%; font-weight: 600; overflow-wrap: anywhere }
.count { flex: none; font-variant-numeric: tabular-nums }
.next-talk .flag { gap: .4rem; color: var(--flag) }
