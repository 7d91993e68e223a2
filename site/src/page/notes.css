.notes { display: flex; flex-direction: column; gap: 0.5rem; padding: 1.4rem 0 0.5rem; outline: none; }

.note {
  padding: 0.55rem 0.75rem;
  border-left: 3px solid var(--ink);
  border-radius: 0.2rem 0.5rem 0.5rem 0.2rem;
  background: var(--paper);
  box-shadow: 0 1px 3px rgb(0 0 0 / 0.1);
  font-size: 0.82rem;
  line-height: 1.4;
  overflow-wrap: anywhere;
}

.flag { --ink: var(--flagged); }
.reread { --ink: var(--due); scroll-margin-top: var(--bar-height); }
.reread:focus { outline: 2px solid var(--due); }
.rewrite { --ink: var(--rewritten); }

b { display: flex; align-items: center; gap: 0.35rem; color: var(--ink); }
b :global(svg) { flex: none; }
p { margin: 0.15rem 0 0; }
ul { display: grid; gap: 0.25rem; margin: 0; padding: 0; list-style: none; }
li { margin: 0; }
del { color: var(--muted-foreground); }
ins { background: none; color: var(--ink); font-weight: 600; text-decoration: none; }
button { margin: 0.3rem 0.9rem 0 0; font-size: inherit; font-weight: 600; }

@media screen and (prefers-reduced-motion: no-preference) {
  .note { animation: arrive 0.3s ease-out; }
}

@keyframes arrive { from { opacity: 0; translate: -0.5rem 0; } }

/* With no room for a margin, the notes go under their day. */
@media print, (max-width: 76rem) {
  .notes { padding: 0 var(--page-margin); background: var(--paper); }
  .note { background: var(--desk); box-shadow: none; }
  .note:last-child { margin-bottom: 1.25rem; }
}

@media print {
  .notes { background: none; }
  .flag, .reread { margin-bottom: 1rem; }
  .rewrite, button { display: none; }
}
