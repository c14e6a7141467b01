.corrections { margin: 0.75rem 1rem 0; font-size: 0.85rem; }
