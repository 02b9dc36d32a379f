.card {
  padding: .5rem 1rem;
  border-color: var(--primary);
  box-shadow: 0 .5rem 1.5rem rgb(0 0 0 / 18%);
  pointer-events: auto;
}
