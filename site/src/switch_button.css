/* Only the list scrolls, so that the booking's name and the way out stay in view. */
:global(.switching[open]) { display: flex; flex-direction: column; width: 36rem; text-align: start }
.list { min-height: 0; overflow-y: auto }
.list b { overflow-wrap: anywhere }
.list > li { gap: 0.75rem }
