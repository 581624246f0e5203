.day { display: flex; align-items: start; gap: 0.9rem }
.day > ul { flex: 1; min-width: 0; margin: 0; padding: 0; overflow: hidden; list-style: none }

.shift { display: grid; align-items: center; gap: 0.6rem 1.25rem; margin: 0; padding: 0.8rem 1rem }
.shift + .shift { border-top: 1px solid var(--border) }
.shift h3 { margin: 0 0 0.15rem; font-size: 1rem; overflow-wrap: anywhere }
.shift h3 a { color: inherit; text-decoration: none }
.shift h3 a:hover { text-decoration: underline }
.shift p { margin: 0 }
.shift.mine { background: color-mix(in oklab, var(--primary) 9%, var(--card)) }
.shift.over h3 { color: var(--muted-foreground) }

@media (width >= 68rem) {
  .shift { grid-template-columns: minmax(0, 1fr) 13rem 15rem }
  .shift > :global(.choices) { grid-column: 3; justify-content: end; text-align: end }
}
