.welcome { display: grid; grid-template-columns: repeat(auto-fit, minmax(min(19rem, 100%), 1fr)); align-items: center; gap: 2.5rem; margin-top: 8vh }
.welcome hgroup { margin-block: 0.75rem 1.25rem }
.mark { width: 3.5rem; height: 3.5rem; padding: 0.7rem; border-radius: 1rem; background: var(--primary); color: var(--primary-foreground) }
