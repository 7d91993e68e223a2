.rail {
  --gutter: 44px;
  position: sticky;
  top: var(--bar-height);
  display: flex;
  flex-direction: column;
  gap: 1rem;
  max-height: calc(100dvh - var(--bar-height));
  padding: 1.25rem 0.25rem 1.5rem calc(var(--gutter) + 0.25rem);
  overflow-y: auto;
  scrollbar-width: thin;
}

h2 {
  margin: 0 0 0.4rem;
  color: var(--muted-foreground);
  font-size: 0.75rem;
  letter-spacing: 0.08em;
  text-transform: uppercase;
}

.stops { position: relative; margin-left: calc(-1 * var(--gutter)); padding-left: var(--gutter); }

/* threads.stet relies on the rows' height and gap. */
.shelf { display: flex; flex-direction: column; gap: 4px; min-height: 2rem; margin: 0; padding: 0; }

.shelf > :global(li) {
  height: 52px;
  margin: 0;
  padding: 0 0.2rem 0 0;
  gap: 0;
  border: 1px solid var(--rule);
  border-radius: 0.5rem;
  background: var(--paper);
}

.shelf > :global(li:has(.pointed)) { border-color: var(--linked); box-shadow: 0 0 0 2px var(--linked); }

.stop { display: flex; flex: 1; align-items: center; gap: 0.4rem; min-width: 0; }

.number {
  flex: none;
  width: 1.5rem;
  border-radius: 1rem;
  background: var(--town);
  color: var(--paper);
  font-size: 0.8rem;
  font-weight: 700;
  line-height: 1.5rem;
  text-align: center;
}

.names { flex: 1; min-width: 0; line-height: 1.25; }
.title, small { display: block; max-width: 100%; overflow: hidden; text-overflow: ellipsis; white-space: nowrap; }
.title { font-size: 0.86rem; font-weight: 600; }
small { color: var(--muted-foreground); font-size: 0.74rem; }

.counts { display: grid; gap: 2px; font-size: 0.7rem; font-weight: 700; line-height: 1.1rem; }
.counts:has(> :nth-child(3)) { gap: 1px; line-height: 0.95rem; }
.counts > span { display: flex; align-items: center; gap: 0.15rem; padding: 0 0.3rem; border-radius: 1rem; }
.counts :global(svg) { width: 0.7rem; height: 0.7rem; }
.flags { background: var(--flagged-wash); color: var(--flagged); }
.rereads { background: var(--due-wash); color: var(--due); }
.rewrites { background: var(--rewritten-wash); color: var(--rewritten); }

.add { margin-top: 0.35rem; color: var(--primary-text); }

.spare { position: relative; }
.spare .shelf { min-height: 52px; }
.spare .shelf > :global(li) { border-style: dashed; }

.hint {
  position: absolute;
  inset: auto 0 0;
  display: grid;
  place-items: center;
  height: 52px;
  margin: 0;
  border: 1px dashed var(--muted-foreground);
  border-radius: 0.5rem;
  color: var(--muted-foreground);
  font-size: 0.78rem;
  pointer-events: none;
}

.lead { display: none; margin: 0; font: italic 1rem / 1.3 var(--serif); }

@media screen and (max-width: 60rem) {
  .lead { display: block; }
  .rail { position: static; max-height: none; padding: 1rem 0.75rem 0 var(--gutter); overflow: visible; }
}

@media print { .rail { display: none; } }
