.summary { white-space: pre-line; overflow-wrap: anywhere }
#unexplained h2 { display: flex; align-items: center; gap: .5rem; color: var(--flag) }
