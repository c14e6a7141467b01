.stops-first { display: flex; flex-direction: column-reverse; }
.email { background: var(--card); }

.stops {
  display: grid;
  grid-template-columns: minmax(0, 1fr);
  gap: 0.6rem;
  align-content: start;
  padding: 1rem;
  background: var(--desk);
}

@media (min-width: 1101px) {
  section { height: 100%; overflow-y: auto; }
}
