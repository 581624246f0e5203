.day { display: flex; align-items: start; gap: 1rem }
.day > ul {
  display: grid;
  flex: 1;
  grid-template-columns: repeat(auto-fill, minmax(min(17rem, 100%), 1fr));
  gap: 0.75rem;
  min-width: 0;
  margin: 0;
  padding: 0;
  list-style: none;
}

.shift { display: grid; align-content: space-between; gap: 0.7rem; margin: 0; padding: 0.9rem 1rem }
.shift h3 { margin-bottom: 0.2rem; overflow-wrap: anywhere }
.shift h3 a { color: inherit; text-decoration: none }
.shift h3 a:hover { text-decoration: underline }
.shift.mine { border-color: var(--primary); background: color-mix(in oklab, var(--primary) 7%, var(--card)) }
.shift.over { border-style: dashed; background: none; box-shadow: none }
