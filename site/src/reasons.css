.reasons { margin-top: 1rem; padding: 0; list-style: none }
.reasons li { display: grid; grid-template-columns: 6rem 1fr; gap: 1rem; margin: 0 }
.reasons time { color: var(--muted-foreground); font-size: 0.85rem; line-height: 1.5rem; text-align: end }

/* The left edge of each date's text is the line that runs through them all, with a dot on it. */
.reasons li > div { position: relative; display: grid; gap: 0.1rem; padding: 0 0 1.1rem 1.1rem; border-inline-start: 2px solid var(--border) }
.reasons li:last-child > div { border-color: transparent }
.reasons li > div::before {
  content: "";
  position: absolute;
  inset: 0.35rem auto auto -7px;
  width: 12px;
  height: 12px;
  border: 2px solid var(--tint, var(--muted-foreground));
  border-radius: 50%;
  background: var(--tint, var(--background));
}
.reasons small { color: var(--muted-foreground) }
.reasons strong { color: var(--tint) }
.reasons p { margin: 0 }
