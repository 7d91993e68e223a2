.editor { display: grid; grid-template-columns: minmax(0, 1fr); gap: 0.75rem; margin-top: 0.4rem; }
.title { font: 700 1.25rem var(--serif); }

.layers { position: relative; border-radius: 0.5rem; background: var(--background); }

/* The two layers have to wrap their lines at exactly the same places. */
.layers > .prose {
  box-sizing: border-box;
  width: 100%;
  min-height: 8rem;
  padding: 0.6rem 0.75rem;
  border-width: 1px;
  border-style: solid;
}

.backdrop { border-color: transparent; color: transparent; }

/* This keeps a last, empty line from being dropped. */
.backdrop::after { content: " "; }

textarea {
  position: absolute;
  inset: 0;
  height: 100%;
  max-height: none;
  overflow: hidden;
  background: transparent;
  resize: none;
}

footer { display: flex; align-items: center; justify-content: space-between; gap: 1rem; }
small { color: var(--muted-foreground); }
