@import "stet/look";

/* The build works out the page's colors from this one, a leaf green. */
@palette { color: #3f6b2a; gray: warm }

:root {
  --font-heading: "Iowan Old Style", Charter, Georgia, serif;

  /* The color of anything to do with a makeup. */
  --owing: light-dark(#9c5a08, #e8a84c);
}

.success-tint { --tint: light-dark(#3b7426, #8cc472) }
.warning-tint { --tint: var(--owing) }
.primary-tint { --tint: light-dark(#2a6a8c, #7db9da) }
.danger-tint { --tint: var(--destructive) }
.gray-tint { --tint: var(--muted-foreground) }

.stats dd { color: var(--tint, inherit) }
.pill {
  padding: 0.15rem 0.6rem;
  border-radius: 1rem;
  background: color-mix(in oklab, var(--tint) 13%, transparent);
  color: var(--tint);
  font-size: 0.8rem;
  font-weight: 600;
  white-space: nowrap;
}

/* On a wide screen, the reasons run down the left of whatever else is in a member's record. */
.record { display: grid; align-items: start; gap: 2rem 2.5rem; margin-top: 2.5rem }
.record > section { margin: 0; padding-top: 0.75rem }
@media (width >= 68rem) {
  .record { grid-template: auto auto 1fr / minmax(0, 4fr) minmax(0, 3fr) }
  .record > #reasons { grid-area: 1 / 1 / span 3 }
}

main section { border-top: 1px solid var(--border) }
.empty { padding-block: 1.5rem }
.list > li { align-items: center }
.list small { white-space: normal }
.alert { max-width: none }
.alert a { color: inherit; font-weight: 600 }
.me { display: flex; flex: 1; align-items: center; gap: 0.5rem; min-width: 0; color: inherit; text-decoration: none }

.lobby { max-width: 56rem }
.form-card { max-width: 36rem }
.fields { display: grid; grid-template-columns: repeat(auto-fit, minmax(11rem, 1fr)); gap: 1rem; align-items: start }
.picker { display: grid; gap: 0.35rem }
.picker input { width: 100% }
.spread { justify-content: space-between }
.notes { white-space: pre-line; overflow-wrap: anywhere }

.sign-in { width: 100%; max-width: 24rem; margin-inline: auto }
.signed-out { visibility: hidden }
.sign-in-again { width: 26rem; border: 0; background: none; box-shadow: none }
.sign-in-again[open] { display: grid; gap: 1rem }
.sign-in-again > .row { order: -1 }
.sign-in-again::backdrop { background: var(--background) }
fieldset[name=code] { display: contents }
