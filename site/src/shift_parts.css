.date-tile {
  display: grid;
  flex: none;
  justify-items: center;
  align-content: center;
  width: 3.75rem;
  padding-block: 0.45rem;
  border-radius: var(--radius);
  background: var(--muted);
  line-height: 1.15;
}
.date-tile b { font: 600 1.5rem/1.15 var(--font-heading) }
.date-tile small { color: inherit; font-size: 0.72rem; letter-spacing: 0.04em; text-transform: uppercase }
.date-tile.today { background: var(--primary); color: var(--primary-foreground) }

.facts { margin: 0; display: flex; flex-wrap: wrap; gap: 0.15rem 1rem; color: var(--muted-foreground); font-size: 0.875rem }
.facts span { display: inline-flex; align-items: center; gap: 0.35rem }

.places { display: grid; gap: 0.3rem }
.dots { display: flex; flex-wrap: wrap; gap: 3px }
.dots i { --dot: var(--primary); width: 14px; height: 14px; border: 2px solid var(--dot); border-radius: 50%; background: var(--dot) }
.dots .kept { --dot: var(--owing); border-radius: 3px }
.dots .free { background: none }
