.multi-select > :global(.field-error) { flex-basis: 100% }
