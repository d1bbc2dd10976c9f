.order-card { display: flex; flex: 1; align-items: center; gap: .75rem; min-width: 0; padding-block: .45rem }
.what { display: grid; flex: 1; gap: .15rem; min-width: 0 }
.what strong { font: 600 1.1rem var(--font-heading); overflow-wrap: anywhere }
.what small { color: var(--muted-foreground) }
#waiting :global(ul) { min-height: 5rem }
