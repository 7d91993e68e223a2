@import "stet/look";

@palette { color: #1f6a66; gray: warm }

/* What several views share is here. Each view's own rules are in the sheet beside it. */
:root {
  --serif: "Iowan Old Style", Charter, "Palatino Linotype", Georgia, "Liberation Serif", serif;
  --desk: light-dark(#f1ece1, #161a19);
  --paper: light-dark(#fffdf8, #222726);
  --rule: light-dark(#e6dfcf, #363d3b);
  --linked: light-dark(#2c837c, #6cc5bb);
  --rewritten: light-dark(#855a00, #f0c566);
  --rewritten-wash: light-dark(#fcebb6, #54431a);
  --flagged: light-dark(#b02e1c, #ff9d8c);
  --flagged-wash: light-dark(#fde0d9, #57271f);
  --due: light-dark(#2850b0, #a3bfff);
  --due-wash: light-dark(#dde7fd, #25365e);
  --bar-height: 3.5rem;
  --page-margin: clamp(1rem, 3vw, 2.5rem);
}

html, body { background: var(--desk); }

.town-0 { --town: light-dark(#6d6a62, #aaa79e); }
.town-1 { --town: light-dark(#96601a, #e2ae66); }
.town-2 { --town: light-dark(#2a6798, #85b9e4); }
.town-3 { --town: light-dark(#7d4a94, #cda2e0); }
.town-4 { --town: light-dark(#4a7329, #a3cc80); }
.town-5 { --town: light-dark(#a53f6b, #eb9cbe); }
.town-6 { --town: light-dark(#1d7373, #74cbcb); }

.desk {
  display: grid;
  grid-template-columns: 23.5rem minmax(0, 1fr);
  align-items: start;
  max-width: 93rem;
  margin: 0 auto;
}

.brochure { padding: 1.25rem 1.25rem 4rem 1rem; }

/* A spread is a strip of the brochure's paper, with a margin beside it for the proofreader. */
.spread { display: grid; grid-template-columns: minmax(0, 46rem) clamp(13rem, 19vw, 19rem); column-gap: 1.25rem; }
.sheet { background: var(--paper); }
.no-days { display: grid; justify-items: start; gap: 1rem; padding: 2rem var(--page-margin); }

.prose {
  margin: 0;
  font: 1.12rem / 1.65 var(--serif);
  overflow-wrap: anywhere;
  white-space: pre-wrap;
}

/* The three states differ in their lines as well as their colors. */
.phrase {
  border-radius: 0.15rem;
  text-decoration: underline dotted var(--linked) 2px;
  text-underline-offset: 0.22em;
  transition: background-color 0.4s;
  print-color-adjust: exact;
}

.phrase[role="button"] { cursor: pointer; }
.phrase:hover, .phrase[aria-expanded="true"] { background: color-mix(in srgb, var(--linked) 16%, transparent); }
.phrase.unlinked { text-decoration-color: var(--rule); }
.phrase.rewritten { background: var(--rewritten-wash); text-decoration: underline solid var(--rewritten) 1px; }
.phrase.flagged { background: var(--flagged-wash); text-decoration: underline wavy var(--flagged) 1.5px; }

/* Words to reread have no link, so they're boxed and not underlined. */
.due { border-radius: 0.15rem; outline: 1px dashed var(--due); background: var(--due-wash); print-color-adjust: exact; }

@media screen and (max-width: 76rem) {
  .spread { grid-template-columns: minmax(0, 1fr); }
}

@media screen and (max-width: 60rem) {
  .desk { grid-template-columns: minmax(0, 1fr); }
  .brochure { padding: 1rem 0.75rem 3rem; }
}

/* A phrase's menu is drawn inside its paragraph, whose type it would otherwise take. */
.phrase-menu { max-width: 20rem; font: 0.875rem / 1.4 var(--font-sans); white-space: normal; }
.phrase-menu .about { margin: 0; padding: 0.4rem 0.5rem; color: var(--muted-foreground); }

/* On paper the links are invisible, and only the flags and the words to reread remain. */
@media print {
  html, body { background: none; }
  .desk, .spread { display: block; }
  .brochure { padding: 0; }
  .sheet { background: none; }
  .phrase:not(.flagged) { background: none; text-decoration: none; }
}
