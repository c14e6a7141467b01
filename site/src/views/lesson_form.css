.lesson { display: grid; gap: 0.75rem; max-width: none; padding: 0.9rem; font-size: 0.85rem; }
.naming, .habits { display: flex; flex-wrap: wrap; gap: 0.5rem; align-items: end; }
label { flex: 1 1 8rem; min-width: 0; }

.learned { display: flex; flex-wrap: wrap; gap: 0.3rem; margin: 0; padding: 0; list-style: none; }
.learned:empty { display: none; }
li { display: flex; gap: 0.4rem; margin: 0; padding: 0.2rem 0.5rem; border-radius: 4px; background: var(--wash); }
li button { display: grid; place-content: center; }
