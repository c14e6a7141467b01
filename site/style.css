@import "stet/look";

@palette { color: #27496d; gray: warm }

:root {
  --radius: 8px;
  --font-typed: ui-monospace, "SF Mono", "Cascadia Mono", Menlo, Consolas, monospace;
  --asphalt: #1c232d;
  --road-line: #f6b92b;
  --desk: light-dark(#f4f2ed, #121211);
  --good: light-dark(#17703f, #62d394);
  --bad: light-dark(#b92b22, #ff8d84);
  --address: light-dark(#1d6fe0, #7db4ff);
  --window: light-dark(#9440d8, #cf9dff);
  --pallets: light-dark(#9c6200, #f6b92b);
  --weight: light-dark(#038577, #4fd6c5);
}

/* Each field has one color, wherever it's shown. */
[data-pen] { --ink: var(--muted-foreground); --wash: color-mix(in srgb, var(--ink) 13%, transparent); }
[data-pen="address"] { --ink: var(--address); }
[data-pen="window"] { --ink: var(--window); }
[data-pen="pallets"] { --ink: var(--pallets); --wash: light-dark(#f6b92b48, #f6b92b28); }
[data-pen="weight"] { --ink: var(--weight); }

.top {
  display: flex;
  flex-wrap: wrap;
  gap: 0.25rem 2rem;
  align-items: center;
  min-height: 3.4rem;
  padding: 0.4rem 1rem;
  background: var(--asphalt);
  color: #fff;
}

.top h1 { display: flex; gap: 0.6rem; align-items: center; margin: 0; font-size: 1.05rem; }
.top h1 svg { width: 1.5rem; height: 1.5rem; color: var(--road-line); }

.top .paste { margin-left: auto; border: 0; background: var(--road-line); color: var(--asphalt); font-weight: 600; }
.top .paste:hover { filter: brightness(1.08); }
.top > :focus-visible, .top [role="tab"]:focus-visible { outline-color: #fff; }

.top [role="tablist"] { border: 0; box-shadow: none; }
.top [role="tab"] { color: #b9c2cf; }
.top [role="tab"]:is(:hover, [aria-selected="true"]) { color: #fff; }
.top [role="tab"][aria-selected="true"] { --foreground: var(--road-line); }
main > [role="tabpanel"] { height: 100%; margin: 0; padding: 0; overflow-y: auto; }

.screen { display: grid; grid-template-columns: minmax(0, 1fr); gap: 1rem; max-width: 88rem; margin: auto; padding: 1.5rem 1rem; }
.screen > header { display: flex; flex-wrap: wrap; gap: 0.5rem; align-items: center; }
.screen > header h2 { font-size: 1.35rem; }
.screen > header hgroup { flex: 1 1 20rem; margin: 0; }

.cards { display: grid; grid-template-columns: repeat(auto-fill, minmax(min(23rem, 100%), 1fr)); gap: 1rem; }

dialog.roomy { width: min(48rem, 94vw); max-width: none; }
textarea.typed { min-height: 16rem; max-height: 55dvh; font: 0.8rem/1.6 var(--font-typed); }

@media (max-width: 760px) {
  .top { column-gap: 0.5rem; padding: 0.6rem 0.75rem 0; }
  .top h1 { font-size: 0.95rem; }
  .top [role="tablist"] { flex-basis: 100%; order: 1; }
}

@media screen and (min-width: 1101px) {
  .app { display: grid; grid-template-rows: auto minmax(0, 1fr); height: 100dvh; }
}

/* A driver's sheet prints without the email behind it, which may name the rate. */
@media print {
  .app:has(dialog) { height: 0; overflow: hidden; visibility: hidden; }
  dialog { visibility: visible; print-color-adjust: exact; }
}
