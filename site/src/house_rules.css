.house-rules { display: grid; gap: 0.8rem; margin-top: 1rem; padding: 0; color: var(--muted-foreground); list-style: none }
.house-rules li { display: flex; gap: 0.7rem; margin: 0 }
.house-rules :global(svg) { flex: none; margin-top: 0.25rem; color: var(--primary-text) }
