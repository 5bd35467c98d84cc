.panel {
  width: min(44rem, 100vw - 1rem);
  max-width: none;
  border: 2px dashed var(--thread);
  color: var(--cream);
  background: var(--deep-denim);
  box-shadow: 0 0 0 7px var(--deep-denim);
}

header { display: flex; align-items: center; justify-content: space-between; }
h2 { margin: 0; font-size: 1.5rem; }
