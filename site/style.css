@import "stet/look";

/* A blackboard's green, on warm paper. */
@palette { color: #1f5c4a; gray: warm }

:root {
  --font-heading: "Iowan Old Style", "Palatino Linotype", Palatino, Charter, Georgia, serif;
  --lost: light-dark(#d9730d, #f0a04b);  /* a listener who hasn't heard an idea */
  --flag: light-dark(#b42318, #ff9b8f);  /* an idea that nobody has explained */
}

/* The navigation is written on a blackboard. */
.board { --muted-foreground: #bfd3ca; --primary-text: #b9e6d2; --background: #1b3a2f; background: var(--background); color: #f4f1e8 }
.board nav a:is(:hover, [aria-current]) { background: #ffffff1f }

h2, h3 { font-family: var(--font-heading); letter-spacing: 0 }
main.flow h1 { font-size: 2rem; overflow-wrap: anywhere }

.with-aside { display: grid; grid-template-columns: minmax(0, 1fr) 18rem; gap: 2.5rem; align-items: start; margin-top: 2rem }
.sections { --gap: 2rem }
.sections > section { display: grid; grid-template-columns: minmax(0, 1fr); gap: .65rem; padding: 0; border: 0 }
.sections > section > * { margin: 0 }
.sections h2 { font-size: 1.4rem }
aside.sections h2 { font-size: 1.2rem }

@media (max-width: 68rem) {
  .with-aside { grid-template-columns: minmax(0, 1fr) }
}

/* A panel for what matters most on its screen. */
.tinted {
  border: 1px solid color-mix(in oklab, var(--primary) 25%, var(--background));
  border-radius: var(--radius);
  background: color-mix(in oklab, var(--primary) 8%, var(--background));
}

.date-tile { display: grid; flex: none; justify-items: center; width: 2.75rem; line-height: 1.1 }
.date-tile small { color: var(--muted-foreground); font-size: .7rem; letter-spacing: .06em; text-transform: uppercase }
.date-tile b { font: 600 1.5rem/1.1 var(--font-heading) }

.seats { display: flex; flex-wrap: wrap; gap: 4px; padding-block: .3rem }
.seats i { width: .9rem; height: .9rem; border: 1.5px solid var(--input); border-radius: 50% }
.seats .lost { border-color: var(--lost); background: var(--lost) }

.byline { display: inline-flex; align-items: center; gap: .5rem; color: var(--foreground) }
.chips { display: flex; flex-wrap: wrap; gap: .35rem; margin: 0; padding: 0; list-style: none }
.chips .badge { max-width: 100%; white-space: normal; overflow-wrap: anywhere }

/* The look would cut each of a row's lines short, which can hide what tells two rows apart. */
.list > li > div, .list > li > div > * { white-space: normal; overflow-wrap: anywhere }

.week-grid { max-height: 72vh }
.week-grid :is(th, td):nth-child(n + 3) { padding-inline: .25rem; text-align: center }
.week-grid :is(th, td):nth-child(n + 3):last-child { padding-inline-start: 1rem; text-align: start }
.week-grid .past { background: var(--muted) }

.account-links { flex-wrap: nowrap }
.account-links a { display: flex; align-items: center; gap: .5rem; min-width: 0; color: inherit; text-decoration: none }
.account-links a .wide-only { overflow: hidden; text-overflow: ellipsis; white-space: nowrap }
.doorway { padding-top: 15vh }
.language { display: inline-flex; align-items: center; gap: .4rem; color: var(--muted-foreground) }

.sign-in { width: 100%; max-width: 24rem; margin-inline: auto }
.signed-out { visibility: hidden }
.left-drafts:has(p) { padding: 1rem; background: var(--muted) }
.sign-in-again { width: 26rem; border: 0; background: none; box-shadow: none }
.sign-in-again[open] { display: grid; gap: 1rem }
.sign-in-again > .row { order: -1 }
.sign-in-again::backdrop { background: var(--background) }
fieldset[name=code] { display: contents }
