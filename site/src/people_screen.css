/* A name and an address never give up room. What doesn't fit beside them goes on the next line. */
.list > li { flex-wrap: wrap; align-items: center; gap: .5rem .75rem }
.list > li > div { flex: 1 0 auto; max-width: 100% }
.list > li > .badge { align-self: center }
.list > li > .row { flex-wrap: wrap; justify-content: end; max-width: 100%; margin-inline-start: auto }
