.cross {
  position: fixed;
  inset: 0;
  display: grid;
  place-content: center;
  color: var(--gold);
  font-size: 2rem;
  filter: drop-shadow(0 0 1px black) drop-shadow(0 0 2px black);
  pointer-events: none;
}
