.noted-so-far { display: flex; flex-wrap: wrap; gap: 0.35rem; outline: none; }
.noted-so-far:not(:has(header)) { position: absolute; }
header { display: flex; align-items: center; justify-content: space-between; gap: 0.5rem; width: 100%; }

.note {
  display: inline-flex;
  align-items: center;
  gap: 0.3rem;
  width: auto;
  padding: 0.2rem 0.5rem;
  border-radius: var(--radius);
  background: color-mix(in srgb, var(--primary) 16%, transparent);
  font-size: 0.8rem;
}

.note:hover { background: color-mix(in srgb, var(--primary) 28%, transparent); }
.ignored { text-decoration: line-through; }
