.banner {
  --tone: var(--primary-text);
  display: flex;
  flex-wrap: wrap;
  gap: 0.6rem 0.75rem;
  align-items: center;
  padding: 0.75rem 1rem;
  border: 1px solid color-mix(in srgb, var(--tone) 35%, var(--card));
  border-radius: var(--radius);
  background: color-mix(in srgb, var(--tone) 9%, var(--card));
}

.banner[data-tone="success"] { --tone: var(--good); }
.banner[data-tone="warning"] { --tone: var(--pallets); }
.banner[data-tone="danger"] { --tone: var(--bad); }
.banner > :global(svg) { width: 1.6rem; height: 1.6rem; color: var(--tone); }
.words { flex: 1 1 14rem; min-width: 0; overflow-wrap: anywhere; }
h3 { margin: 0; color: var(--tone); font-size: 1rem; }
p { margin: 0; font-size: 0.875rem; }
.row { --gap: 0.5rem; }
.row > :global(button:not(.primary, .ghost)) { border: 1px solid var(--border); background: var(--card); }
.row:empty { display: none; }

.caution { display: flex; gap: 0.5rem; align-items: center; padding: 0 0.25rem; font-size: 0.875rem; }
.caution > :global(svg) { flex: none; color: var(--pallets); }
