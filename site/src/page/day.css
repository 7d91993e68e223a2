.day { scroll-margin-top: var(--bar-height); }

.sheet {
  padding: 1.1rem var(--page-margin) 1.5rem;
  border-bottom: 1px solid var(--rule);
}

header { display: flex; flex-wrap: wrap; align-items: center; gap: 0.6rem; min-height: 1.9rem; font-size: 0.8rem; }
header button { margin: 0 -0.5rem 0 auto; color: var(--muted-foreground); }

header b {
  padding: 0.1rem 0.55rem;
  border-radius: 1rem;
  background: var(--town);
  color: var(--paper);
  print-color-adjust: exact;
}

.date { color: var(--muted-foreground); letter-spacing: 0.06em; text-transform: uppercase; }

h2 { margin: 0.25rem 0 0.4rem; font: 700 1.35rem / 1.25 var(--serif); overflow-wrap: anywhere; }

.facts {
  display: flex;
  flex-wrap: wrap;
  gap: 0.2rem 1.2rem;
  margin: 0.8rem 0 0;
  padding: 0;
  color: var(--muted-foreground);
  font-size: 0.8rem;
  list-style: none;
}

.facts li { display: flex; align-items: center; gap: 0.35rem; margin: 0; overflow-wrap: anywhere; }
.facts :global(svg) { flex: none; color: var(--town); }

@media print, (max-width: 76rem) {
  .sheet { border-bottom: 0; }
  .day { border-bottom: 1px solid var(--rule); }
}

@media print {
  .day { break-inside: avoid; }
  header button { display: none; }
}
