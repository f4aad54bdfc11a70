.welcome {
  display: grid;
  grid-template-columns: repeat(auto-fit, minmax(min(100%, 22rem), 1fr));
  gap: 2rem 4rem;
  place-content: center;
  align-items: center;
  max-width: 66rem;
  min-height: 100dvh;
  margin-inline: auto;
  padding: 2rem 1.25rem;
}

.pitch { display: grid; gap: 1.25rem }
.pitch > * { margin: 0 }
h1 { font-size: clamp(2.2rem, 5vw, 3.4rem); line-height: 1.08 }
h1 + p { font-size: 1.1rem; color: var(--muted-foreground) }
