.code {
  padding: .6rem;
  border-radius: var(--radius);
  background: var(--selected);
  color: var(--primary-text);
  font: 600 1.7rem ui-monospace, "Liberation Mono", monospace;
  letter-spacing: .08em;
  text-align: center;
}
