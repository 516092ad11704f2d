.welcome {
  display: grid;
  grid-template-columns: repeat(auto-fit, minmax(min(20rem, 100%), 1fr));
  place-content: center;
  align-items: center;
  gap: 2rem 3rem;
  max-width: 60rem;
  min-height: 100dvh;
  margin-inline: auto;
  padding: 1.5rem;
}

.mark { width: 3rem; height: 3rem; color: var(--primary-text) }
h1 { padding-bottom: 1rem; border-bottom: 2px dashed var(--primary); font-size: 2.25rem; line-height: 1.1 }
p { color: var(--muted-foreground); font-size: 1.125rem }
