.places { display: grid; grid-template-columns: 1fr 1fr 1.4fr; gap: 0.6rem; }
.places > *, .places :global(input) { min-width: 0; }
.visits { display: grid; grid-column: 1 / -1; gap: 0.35rem; }

@media (max-width: 34rem) {
  .places { grid-template-columns: 1fr; }
}
