.standing {
  display: flex;
  flex-wrap: wrap;
  align-items: center;
  gap: 1rem 1.25rem;
  padding: 1.5rem;
  border: 1px solid color-mix(in oklab, var(--tint) 35%, transparent);
  border-radius: calc(var(--radius) * 1.75);
  background: color-mix(in oklab, var(--tint) 10%, var(--card));
}
.standing > div { flex: 1 1 15rem }
.standing h2 { margin-block: 0.1rem 0.3rem; font: 700 1.85rem/1.2 var(--font-heading) }
.emblem { width: 3.75rem; height: 3.75rem; padding: 0.85rem; border-radius: 50%; background: var(--tint); color: var(--background) }
.standing :global(p) { margin: 0 }
.standing :global(.button) { margin-top: 0.9rem }
.explanation strong { display: block; margin-block: 0.4rem }
.verdict { color: var(--tint); font-size: 0.8rem; font-weight: 700; letter-spacing: 0.06em; text-transform: uppercase }
