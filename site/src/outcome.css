.outcome {
  display: grid;
  grid-template-columns: calc(19 * var(--fixed-rem)) minmax(0, 50rem);
  place-content: start center;
  padding-top: 2.5vh;
  align-items: start;
  gap: 1.2rem calc(2.5 * var(--fixed-rem));
}

.verdict { position: sticky; top: 1rem; display: grid; gap: 0.7rem; padding-top: 1.5rem; }
h2 { margin: 0; font-size: 2.3rem; line-height: 1.1; outline: none; }

.service {
  margin: 0;
  color: var(--left);
  font-weight: 700;
  letter-spacing: 0.12em;
  text-transform: uppercase;
}

.award { font-size: 2.6rem; line-height: 1; }
.aided { margin: 0; color: var(--faded); }
.summary { margin: 0; font-size: 1.1rem; }
.choices { display: grid; gap: 0.5rem; margin-top: 0.6rem; }
.choices :global(button) { min-height: calc(2.5 * var(--fixed-rem)); font-size: 1rem; }

/* The cloth that the braid is sewn on. */
.sampler {
  display: grid;
  gap: 0.8rem;
  padding: 1.2rem calc(1.6 * var(--fixed-rem));
  border-radius: 14px;
  background: #0e1a30;
  outline: 2px dashed var(--thread);
  outline-offset: -9px;
  box-shadow: 0 4px 14px #0006;
}

.slips { margin-top: 0.5rem; font-size: 1rem; text-align: center; }
.slips :is(p, ol, li) { max-width: none; margin: 0; padding: 0; list-style: none; }
.slips li { color: #ffa79c; }

.practice-buttons { display: flex; flex-wrap: wrap; justify-content: center; gap: 0.5rem; }
.practice-buttons:not(:empty) { margin-top: 0.8rem; }

@media (max-width: 896px) {
  .outcome { grid-template-columns: minmax(0, 1fr); }

  .verdict {
    position: static;
    gap: 0.4rem;
    padding-top: 0.5rem;
    justify-items: center;
    text-align: center;
  }

  .choices { display: flex; flex-wrap: wrap; justify-content: center; }
  .sampler { padding: var(--fixed-rem); }
}
