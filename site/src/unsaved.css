.unsaved {
  display: grid;
  place-content: center;
  align-self: stretch;
  width: 7.75rem;
  margin: 0 3px;
  padding: 0 8px;
  outline: 3px solid var(--ink);
  background: var(--signal);
  font-size: 1rem;
  font-weight: 800;
  line-height: 1.05;
  text-align: center;
}
