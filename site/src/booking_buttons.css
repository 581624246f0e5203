.choices { display: flex; flex-wrap: wrap; align-items: center; gap: 0.5rem }
.choices:empty { display: none }
.choices b { display: inline-flex; align-items: center; gap: 0.35rem; white-space: nowrap }
.changes { display: flex; flex: none }

.as-open { --tint: var(--primary-text) }
.as-kept { --tint: var(--owing) }
.as-open, .as-kept { min-width: 9rem; border: 1px solid var(--tint); background: none; color: var(--tint); font-weight: 600 }
.as-open:hover, .as-kept:hover { background: var(--tint); color: var(--background) }
