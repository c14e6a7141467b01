.inbox { display: grid; grid-template-columns: 18rem minmax(0, 1fr); height: 100%; }
nav { display: flex; flex-direction: column; border-right: 1px solid var(--border); background: var(--desk); overflow-y: auto; }
ul { list-style: none; margin: 0; padding: 0; }
li { margin: 0; }
.empty { margin: auto; border: 0; }

.mail {
  display: grid;
  grid-template-columns: minmax(0, 1fr) auto;
  gap: 0.25rem 0.5rem;
  align-items: center;
  width: 100%;
  padding: 0.75rem 1rem;
  border-bottom: 1px solid var(--border);
  border-radius: 0;
  font-size: 0.85rem;
  text-align: start;
}

.mail > strong, .mail > span { overflow: hidden; text-overflow: ellipsis; white-space: nowrap; }
.mail > small, .mail :global(.badge) { justify-self: end; }
.mail:hover { background: var(--accent); }
.mail[aria-current] { background: var(--card); box-shadow: inset 4px 0 var(--road-line); }

.inlet {
  display: grid;
  flex: 1;
  gap: 0.5rem;
  place-content: center;
  margin: 0.75rem;
  padding: 0.75rem 1rem;
  border: 1px dashed var(--border);
  border-radius: var(--radius);
  color: var(--muted-foreground);
  font-size: 0.8rem;
  text-align: center;
}

.inlet p { margin: 0; }

@media (max-width: 1100px) {
  .inbox { display: block; }
  nav { border-right: 0; }
  .inlet { margin: 0; padding: 0.4rem; border: 0; }
  .inlet p { display: none; }
  ul { display: flex; overflow-x: auto; }
  li { flex: 0 0 15.5rem; min-width: 0; border-right: 1px solid var(--border); }
}
