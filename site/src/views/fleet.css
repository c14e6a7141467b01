label { flex: 1 1 7rem; min-width: 0; }
