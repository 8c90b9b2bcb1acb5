.rechecks, .missed { display: grid; gap: 0.5rem; margin: 0; padding: 0; list-style: none; outline: 0 }
.rechecks:not(:has(li)) { position: absolute }
.rechecks > li {
  display: flex; align-items: center; gap: 1rem; padding: 0.6rem;
  border: 1px solid var(--border); border-radius: calc(var(--radius) * 1.5); background: var(--card);
}
.rechecks button { flex: none; min-height: 2.75rem }

.bundle-tag {
  display: grid; place-content: center; align-self: stretch; min-width: 4.25rem; padding: 0.4rem 0.5rem;
  border-radius: var(--radius); background: var(--warning-soft); color: var(--warning); text-align: center;
}
.bundle-tag small { color: inherit; font-size: 0.7rem }
.bundle-tag .origin { font-weight: 700 }
.bundle-tag strong { font-size: 1.5rem; line-height: 1.1; font-variant-numeric: tabular-nums }

.missed { flex: 1; gap: 0.35rem }

@media (max-width: 34rem) {
  .rechecks > li { gap: 0.6rem; font-size: 0.85rem }
  .rechecks button { flex-direction: column; gap: 0; height: auto; padding: 0.6rem 0.5rem; font-size: 0.8rem }
  .bundle-tag { min-width: 3.5rem; padding-inline: 0.3rem }
}
