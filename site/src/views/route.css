/* The sortable list draws each row's frame, so the card inside it needs none. */
.route :global(li) { gap: 0; padding: 0; }
.route :global(.stop) { padding-left: 0; border: 0; }
