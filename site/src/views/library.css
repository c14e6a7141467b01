article { display: flex; flex-direction: column; gap: 0.75rem; }
article > header { display: flex; justify-content: space-between; margin: 0; overflow-wrap: anywhere; }
dl { display: grid; grid-template-columns: 6.5rem 1fr; gap: 0.3rem; margin: 0 0 auto; font-size: 0.85rem; }
dt { grid-column: 1; margin: 0; padding: 0.15rem 0; color: var(--ink, inherit); font-weight: 600; }

dd {
  display: flex;
  grid-column: 2;
  gap: 0.4rem;
  justify-self: start;
  margin: 0;
  padding: 0.15rem 0.45rem;
  border-radius: 4px;
  background: var(--wash);
}

dd button { display: grid; place-content: center; }
