.redo { grid-area: redo; }
.run-buttons { grid-area: buttons; display: flex; gap: 0.5rem; }

@media (orientation: portrait) {
  .run-buttons :global(button) { flex: 1; min-width: 0; }
  .redo .label { position: static; width: auto; height: auto; clip-path: none; }
}
