.stop {
  display: flex;
  flex: 1;
  flex-wrap: wrap;
  gap: 0.5rem 0.6rem;
  min-width: 0;
  padding: 0.7rem 0.8rem;
  border: 1px solid var(--border);
  border-radius: var(--radius);
  background: var(--card);
  font-size: 0.85rem;
}

.sequence {
  display: grid;
  place-content: center;
  width: 1.6rem;
  height: 1.6rem;
  border: 2px solid var(--foreground);
  border-radius: 50%;
  font-weight: 700;
}

[data-kind="pickup"] .sequence { background: var(--foreground); color: var(--card); }
.facts { display: grid; flex: 1 1 10.5rem; gap: 0.2rem; justify-items: start; align-content: start; }
.when, .freight { display: flex; flex-wrap: wrap; gap: 0.2rem 0.35rem; align-items: baseline; }
.kind { padding-left: 0.35rem; font-size: 0.72rem; letter-spacing: 0.06em; text-transform: uppercase; }

.fact {
  padding: 0.1rem 0.35rem;
  border-radius: 4px;
  background: var(--wash);
  font-size: inherit;
  text-align: start;
  overflow-wrap: anywhere;
}

.fact.gap { outline: 1px dashed var(--bad); outline-offset: -1px; background: none; color: var(--bad); }
.fact.worked { outline: 1px solid var(--ink); outline-offset: -1px; background: none; font-style: italic; }
.sign { margin-inline-end: 0.25rem; color: var(--ink); vertical-align: -0.15em; }
.fact.traced { box-shadow: 0 0 0 2px var(--ink); }

.aside { display: grid; gap: 0.3rem; justify-items: end; align-content: center; margin-inline-start: auto; }
.aside:empty { display: none; }
.skip { min-height: 1.5rem; padding-block: 0; }
.skipped { border-style: dashed; }
.skipped .facts { margin-inline-start: 2.2rem; }
.skipped :is(.kind, .fact) { background: none; color: var(--muted-foreground); text-decoration: line-through; }
