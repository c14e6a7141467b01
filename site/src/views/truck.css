.truck { display: grid; gap: 0.25rem; align-content: center; width: 11.5rem; margin: 0 0 0 auto; }
.cab { fill: light-dark(#38424f, #8793a3); }
.glass { fill: #cfe6fa; }
.box { fill: var(--card); stroke: light-dark(#38424f, #8793a3); stroke-width: 1.5; }

[data-place] { transition: fill 0.3s; }
[data-place="empty"] { fill: var(--border); fill-opacity: 0.55; }
[data-place="riding"] { fill: #b08a55; }
[data-place="loaded"] { fill: var(--road-line); }
[data-place="over"] { fill: var(--bad); }
[data-place="unloaded"] { fill: transparent; stroke: #b08a55; stroke-dasharray: 2 1.5; }
[data-place="short"] { fill: var(--bad); fill-opacity: 0.25; stroke: var(--bad); stroke-dasharray: 2 1.5; }

.scale { height: 4px; border-radius: 2px; background: var(--border); color: var(--weight); }
.scale div { height: 100%; border-radius: inherit; background: currentColor; transition: width 0.3s; }

figcaption { display: flex; justify-content: space-between; font-size: 0.75rem; }
.wrong { color: var(--bad); }
