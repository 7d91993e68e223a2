.hotels { padding: 1.5rem var(--page-margin) 2rem; border-radius: 0 0 0.75rem 0.75rem; break-inside: avoid; }
.hotels :global(tr) { --row-background: var(--paper); }
.hotels :global(.wrap) { min-width: 0; }
h2 { margin: 0 0 0.75rem; font: 700 1.35rem / 1.25 var(--serif); }
.total { margin: 0.75rem 0 0; font-size: 0.88rem; text-align: end; }
