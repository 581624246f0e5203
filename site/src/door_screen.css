.look-up, .shoppers, .empty { width: 100%; max-width: 40rem }
.look-up { height: 3.25rem; font-size: 1.25rem }

.shoppers { display: grid; gap: 0.6rem; padding: 0; list-style: none }
.shoppers li {
  display: flex;
  align-items: center;
  gap: 1rem;
  margin: 0;
  padding: 1rem 1.25rem;
  border-inline-start: 6px solid var(--tint);
  border-radius: var(--radius);
  background: color-mix(in oklab, var(--tint) 10%, var(--card));
}
.shoppers div { display: grid; flex: 1; overflow-wrap: anywhere }
.shoppers b { font-size: 1.15rem }
.shoppers strong { display: flex; align-items: center; gap: 0.5rem; color: var(--tint); font-size: 1.15rem; white-space: nowrap }
