.departure { display: flex; align-items: end; gap: 0.35rem; }
label { flex: 1; min-width: 0; }
