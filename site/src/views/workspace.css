.workspace { display: grid; grid-template: auto minmax(0, 1fr) / minmax(0, 1fr); min-height: 0; }

header {
  display: flex;
  flex-wrap: wrap;
  gap: 0.5rem 1rem;
  align-items: center;
  padding: 0.7rem 1.25rem;
  border-bottom: 1px solid var(--border);
}

hgroup { flex: 1 1 16rem; min-width: 0; margin: 0; overflow-wrap: anywhere; }
h2 { margin: 0; font-size: 1.1rem; }
hgroup p { margin: 0; font-size: 0.8rem; }
