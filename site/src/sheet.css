.marks .mark-worked[aria-pressed=true] { background: var(--primary); color: var(--primary-foreground) }
.marks .mark-missed[aria-pressed=true] { background: var(--destructive); color: var(--background) }

.add-member { display: flex; flex-flow: row wrap; align-items: end; gap: 0.75rem }
.add-member > div { display: grid; flex: 0 1 22rem; gap: 0.35rem }
