.bar {
  position: sticky;
  z-index: 5;
  top: 0;
  display: flex;
  align-items: center;
  gap: 1rem;
  height: var(--bar-height);
  padding: 0 max(1.25rem, 50% - 45.25rem);
  border-bottom: 1px solid var(--rule);
  background: var(--paper);
}

.name {
  display: flex;
  flex: 0 0 22.25rem;
  align-items: center;
  gap: 0.5rem;
  margin: 0;
  color: var(--primary-text);
  font: 700 1.2rem var(--serif);
}

.name i { font-size: 1rem; font-weight: 400; }

.standing, .tools { display: flex; align-items: center; gap: 0.4rem; }
.tools { margin-left: auto; gap: 0.15rem; }

.pill {
  display: flex;
  align-items: center;
  gap: 0.35rem;
  padding: 0.3rem 0.75rem;
  border-radius: 2rem;
  font-size: 0.82rem;
  font-weight: 600;
  white-space: nowrap;
}

.clear { background: color-mix(in srgb, var(--linked) 14%, transparent); color: var(--primary-text); }
.flags { background: var(--flagged-wash); color: var(--flagged); }
.rereads { background: var(--due-wash); color: var(--due); }
.rewrites { background: var(--rewritten-wash); color: var(--rewritten); }

@media (max-width: 64rem) {
  .name { flex: none; }
  .name i { display: none; }
}

@media (max-width: 40rem) {
  .bar { gap: 0.25rem; padding: 0 0.5rem; }
  .name { font-size: 1rem; }
  .name :global(svg), .bar:has(.rewrites, .rereads) .name { display: none; }
  .pill { padding-inline: 0.5rem; font-size: 0.76rem; }
  .pill :global(svg), .standing:has(.flags):has(.rereads) .rewrites { display: none; }
}

@media print { .bar { display: none; } }
