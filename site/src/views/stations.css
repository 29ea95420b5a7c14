section {
  display: flex;
  flex-wrap: wrap;
  align-items: center;
  gap: 0.5rem 1.25rem;
  margin-top: 1rem;
  padding: 0.6rem 1.1rem;
  border: 1px solid var(--rule);
  background: var(--card);
}

h2 { min-width: 6.5rem; font-size: 1.3rem; outline: none; }
label { display: flex; flex: 1 1 14rem; align-items: center; gap: 0.5rem; min-width: 0; margin: 0; }
.naming { flex-grow: 2; }
select, input { flex: 1; width: 0; min-width: 0; max-width: none; text-overflow: ellipsis; }
.button { border: 1px solid var(--rule); }

@media (pointer: coarse), (width < 48rem) {
  .row > * { min-height: 2.5rem; }
}

@media (width < 40rem) {
  .row { flex-basis: 100%; }
  .row > * { flex: 1 1 30%; }
}

@media (width < 32rem) {
  .row > * { flex-basis: 40%; }
}
