.small-print {
  display: grid;
  grid-template-columns: repeat(auto-fit, minmax(15rem, 1fr));
  gap: 1rem 2rem;
  margin-top: 2rem;
  font-size: 0.82rem;
  color: var(--muted-foreground);
}
p { margin: 0 }
b { display: block; color: var(--foreground) }
