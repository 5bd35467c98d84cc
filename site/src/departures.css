ul {
  display: grid;
  grid-template-columns: repeat(auto-fit, minmax(15rem, 1fr));
  gap: 0.55rem;
  margin: 0;
  padding: 0;
  list-style: none;
}

li { margin: 0; }

.departure, .shuffle {
  padding: 0.6rem 0.85rem;
  border: 1px solid #ffffff20;
  border-radius: 8px;
  background: #ffffff0c;
}

.departure {
  display: grid;
  grid-template-columns: 1fr auto;
  gap: 0.3rem;
  width: 100%;
  text-align: left;
}

.departure:hover, .departure[aria-current] { border-color: var(--thread); }
strong { font: 700 1rem var(--font-heading); }
small { color: var(--faded); font-size: 0.85rem; }
.cars { grid-column: 1 / -1; display: flex; gap: 2px; }
.cars i { width: 15px; height: 10px; border-radius: 3px; background: var(--car-color); }

/* In a narrow cell Shuffle drops to a row of its own, so that the slider stays long enough to use. */
.shuffle { display: flex; flex-wrap: wrap; gap: 0.6rem; }
.shuffle label { align-content: space-between; }
.shuffle label:first-child { flex: 99 1 6.5rem; min-width: 0; }
.shuffle :global(button) { flex: auto; align-self: end; }
