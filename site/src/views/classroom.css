.tray {
  position: sticky;
  top: 0;
  z-index: 1;
  padding: 0.75rem 1rem 0.6rem;
  border-bottom: 1px solid var(--border);
  background: var(--card);
}

.pens { display: flex; flex-wrap: wrap; gap: 0.3rem; }
.pens button { padding-inline: 0.5rem; border-color: transparent; background: var(--wash); box-shadow: none; }
.pens [aria-pressed="true"] { background: var(--ink); color: var(--card); }
.advice { display: flex; gap: 0.5rem; align-items: center; margin: 0.6rem 0 0; font-weight: 600; }
