.highlighter { position: relative; outline-offset: -3px; cursor: text; user-select: none; }
span { padding: 0.15rem 0; }
.word:hover { box-shadow: 0 2px var(--ink); cursor: pointer; }
.label { color: var(--ink); font-weight: 700; }
.found { background: var(--wash); transition: background 0.6s; }
.marked { background: color-mix(in srgb, var(--ink) 32%, transparent); transition: none; }
