.sheet > li { flex-wrap: wrap }
.sheet > li > .who { flex: 1 1 14rem }

.marks { flex: none; margin-inline-start: auto }
.marks button { min-width: 6.5rem; min-height: 2.25rem }
.marks .mark-worked[aria-pressed=true] { background: var(--primary); color: var(--primary-foreground) }
.marks .mark-missed[aria-pressed=true] { background: var(--destructive); color: var(--background) }

.add-member { max-width: 30rem; margin-top: 1.5rem; gap: 0.4rem }
.add-member > div { display: grid; grid-template-columns: 1fr auto; align-items: start; gap: 0.5rem }
.add-member :global(input) { width: 100% }
