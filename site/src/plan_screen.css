.outlook { display: flex; flex-wrap: wrap; gap: 0 .75rem }

.weeks { padding: 0; list-style: none; border: 1px solid var(--border); border-radius: var(--radius); background: var(--card); overflow: hidden }
.weeks > li { display: flex; align-items: center; gap: .5rem 1rem; padding: .9rem 1rem }
.weeks > li + li { border-top: 1px solid var(--border) }
.weeks > .mine { box-shadow: inset 3px 0 var(--primary) }
#past .weeks { background: none }

.what { display: grid; flex: 1; gap: .25rem; min-width: 0 }
.what > *, .what > :global(.chips) { margin: 0 }
.what h3 { font-size: 1.2rem; overflow-wrap: anywhere }
.what h3 a { color: inherit; text-decoration: none }
.what h3 a:hover { color: var(--primary-text); text-decoration: underline }

.away { display: flex; flex: none; align-items: center; gap: .5rem; color: var(--muted-foreground); font-weight: 400 }

@media (max-width: 40rem) {
  .weeks > li { flex-wrap: wrap; align-items: start }
  .what { flex-basis: calc(100% - 3.75rem) }
  .away { margin-inline-start: 3.75rem }
}
