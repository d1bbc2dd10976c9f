/* The weeks share any spare room, which the last would otherwise take. An off week's label wraps. */
.even-weeks.week-grid :global(:is(th, td):nth-child(n + 3)) { width: auto; padding-inline: 0; text-align: center }
.even-weeks :global(th:nth-child(n + 3)), .even-weeks :global(th:nth-child(n + 3) > *) { white-space: normal; font-size: .75rem }

.mark {
  display: inline-grid;
  place-items: center;
  width: 1.65rem;
  height: 1.65rem;
  border: 1.5px solid var(--border);
  border-radius: 50%;
  color: var(--muted-foreground);
  font-size: .85rem;
  font-weight: 600;
  text-decoration: none;
  vertical-align: middle;
}

.mark + .mark { margin-inline-start: .2rem }
.mark :global(svg) { width: .9rem; height: .9rem }
.explained, .recapped { border-color: var(--primary); border-radius: .35rem; color: var(--primary-text) }
.explained { background: var(--primary); color: var(--primary-foreground) }
.missed { border-color: var(--lost); background: color-mix(in oklab, var(--lost) 22%, transparent); color: var(--foreground) }
.off { border-style: dashed; border-color: currentColor; border-radius: .35rem }
.flagged { border-color: var(--flag); color: var(--flag) }

.legend { display: flex; flex-wrap: wrap; gap: .4rem 1rem; padding: 0; list-style: none; color: var(--muted-foreground); font-size: .9rem }
.legend li { display: flex; align-items: center; gap: .4rem }
