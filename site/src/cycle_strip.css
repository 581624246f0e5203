.cycles { display: grid; grid-template-columns: repeat(auto-fill, minmax(9rem, 1fr)); gap: 0.5rem; padding: 0; list-style: none }
.cycles li {
  display: grid;
  align-content: start;
  justify-items: start;
  gap: 0.25rem;
  margin: 0;
  padding: 0.65rem 0.75rem;
  border-top: 4px solid var(--tint);
  border-radius: 3px 3px var(--radius) var(--radius);
  background: color-mix(in oklab, var(--tint) 9%, var(--card));
}
.cycles b { display: flex; align-items: center; gap: 0.35rem; color: var(--tint); font-size: 0.9rem }
.cycles .current { --tint: var(--foreground) }
.cycles .ahead { --tint: var(--muted-foreground); border-color: var(--border) }
