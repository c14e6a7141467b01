header {
  display: flex;
  flex-wrap: wrap;
  gap: 0.5rem 1rem;
  align-items: start;
  margin: 0;
  padding-bottom: 0.75rem;
  border-bottom: 3px solid var(--foreground);
}

hgroup, .orders { flex: 1 1 15rem; margin: 0; }
h2 { font-size: 1.5rem; }
.tools { --gap: 0.4rem; }

ol { margin: 0; padding: 0; list-style: none; }
li { display: flex; flex-wrap: wrap; gap: 0.6rem 1rem; margin: 0; padding: 0.9rem 0; break-inside: avoid; }
li + li { border-top: 1px solid var(--foreground); }
h3 { margin: 0 0 0.2rem; font-size: 1rem; }
p { margin: 0; }

.blanks { display: grid; flex-basis: 100%; grid-template-columns: 1fr 1fr 3fr; gap: 1rem; }
.blanks span { border-bottom: 1px dotted; color: var(--muted-foreground); font-size: 0.75rem; }

@media print {
  .tools { display: none; }
}
