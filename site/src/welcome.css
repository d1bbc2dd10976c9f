.welcome { display: grid; grid-template-columns: repeat(auto-fit, minmax(min(24rem, 100%), 1fr)); min-height: 100dvh }
.pitch, .entrance { display: grid; gap: 1.25rem; align-content: center; padding: clamp(1.5rem, 6vw, 5rem) }
.entrance { justify-items: center }

.pitch > :global(svg) { width: 2.5rem; height: 2.5rem }
.pitch h1, .pitch p { margin: 0 }
.pitch h1 { font-size: clamp(2.2rem, 4vw, 3.2rem); line-height: 1.1 }
.pitch p { max-width: 28rem; color: var(--muted-foreground); font-size: 1.2rem }
.pitch ul { max-width: 24rem; padding: 0; list-style: none; font: italic 1.25rem var(--font-heading); --input: #bfd3ca }
.pitch li { display: flex; align-items: center; justify-content: space-between; padding-block: .6rem; border-top: 1px solid #ffffff26 }

@media (max-width: 48rem) {
  .pitch ul { display: none }
}
