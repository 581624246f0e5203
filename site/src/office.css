.tasks { display: grid; grid-template-columns: repeat(auto-fit, minmax(13rem, 1fr)); gap: 0.75rem }
.tasks a { display: grid; align-content: start; gap: 0.4rem; color: inherit; text-decoration: none }
.tasks a:hover { border-color: var(--primary) }
.tasks :global(svg) { width: 1.75rem; height: 1.75rem; margin-bottom: 0.4rem; color: var(--primary-text) }
