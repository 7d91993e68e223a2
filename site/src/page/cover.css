.cover {
  position: relative;
  container-type: inline-size;
  overflow: hidden;
  min-height: 10.5rem;
  border-radius: 0.75rem 0.75rem 0 0;
  background: linear-gradient(#17494d, #2f7470);
  color: #fffaf0;
  print-color-adjust: exact;
}

header > svg { position: absolute; inset: 0; width: 100%; height: 100%; }
.sun { fill: #f2c46d; }
.far { fill: #3f8a7d; }
.castle { fill: #123a3a; }
.middle { fill: #256359; }
.near { fill: #153d3c; }
.coach { fill: #fff3d9; }
.glass { fill: #c8553d; }
.wheel { fill: #0d2626; }

.words { position: relative; padding: 1.75rem var(--page-margin) 3.25rem; }

h1 {
  margin: 0;
  color: inherit;
  font: 700 clamp(1.7rem, 3.2vw, 2.4rem) / 1.15 var(--serif);
  overflow-wrap: anywhere;
  text-shadow: 0 1px 6px #17494d;
}

.edit { position: absolute; right: 0.75rem; bottom: 0.9rem; }
.edit > :global(button) { background: rgb(0 0 0 / 0.3); color: inherit; }

.dates { margin: 0.5rem 0 0; max-width: 30rem; font-size: 0.9rem; }

/* On a narrow cover the title runs over the sun. */
@container (max-width: 38rem) {
  .sun { display: none; }
}

@media print { .edit { display: none; } }
