.workspace { display: grid; grid-template: auto minmax(0, 1fr) / minmax(0, 1fr); min-height: 0; }

header {
  display: flex;
  flex-wrap: wrap;
  gap: 0.5rem 1rem;
  align-items: center;
  padding: 0.7rem 1.25rem;
  border-bottom: 1px solid var(--border);
}

hgroup { flex: 1 1 16rem; min-width: 0; margin: 0; overflow-wrap: anywhere; }
h2 { margin: 0; font-size: 1.1rem; }
hgroup p { margin: 0; font-size: 0.8rem; }
label { display: flex; gap: 0.4rem; align-items: center; color: var(--muted-foreground); font-size: 0.8rem; }
select { width: auto; max-width: 14rem; font-size: 0.85rem; }
