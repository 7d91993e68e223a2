.guide { display: grid; align-content: start; justify-items: start; gap: 0.6rem; font-size: 0.84rem; outline: none; }
p { margin: 0; }
dl { display: grid; grid-template-columns: auto 1fr; align-items: baseline; gap: 0.2rem 0.6rem; margin: 0; }
dt { color: inherit; font: 0.95rem var(--serif); }
dd { margin: 0; color: var(--muted-foreground); }
button { border: 1px solid var(--linked); background: var(--paper); color: var(--primary-text); }

@media (max-width: 76rem) {
  .guide { order: -1; margin-bottom: 1rem; }
}

@media print { .guide { display: none; } }
