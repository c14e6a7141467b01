.letter { padding: 1rem 1rem 2rem 0; font: 0.8rem/1.75 var(--font-typed); tab-size: 4; }

.line {
  position: relative;
  min-height: 1lh;
  scroll-margin: 9rem 0 4rem;
  padding-left: 3rem;
  white-space: pre-wrap;
  overflow-wrap: anywhere;
}

.line::before {
  content: attr(data-number);
  position: absolute;
  left: 0;
  width: 2.2rem;
  color: var(--muted-foreground);
  text-align: end;
  opacity: 0.55;
}

.line:not([data-zone="own"]) { color: var(--muted-foreground); }

.line[data-zone="quoted"] {
  background: repeating-linear-gradient(-45deg, transparent 0 6px, var(--desk) 6px 8px);
}

.fold {
  margin: 0.25rem 0 0.25rem 3rem;
  padding-top: 0.4rem;
  border-top: 1px dashed var(--muted-foreground);
  color: var(--muted-foreground);
  font: 600 0.75rem var(--font-sans);
}

mark { padding: 0.1rem 0; border-radius: 3px; background: var(--wash); color: inherit; }
b { color: var(--ink); }
b[data-pen="pickup"], b[data-pen="delivery"] { color: inherit; }
mark.traced { box-shadow: 0 0 0 2px var(--ink); }
b.traced { text-decoration: underline 2px; text-underline-offset: 3px; }
