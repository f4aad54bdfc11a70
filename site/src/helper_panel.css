.helper {
  padding: 1.1rem;
  border: 2px dashed var(--scent);
  border-radius: var(--radius);
  background: color-mix(in oklab, var(--scent) 7%, transparent);
}

.helper .eyebrow { color: var(--scent-text) }
h3 { font-size: 1.4rem }
