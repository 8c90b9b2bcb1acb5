.rechecks, .missed { display: grid; gap: 0.5rem; margin: 0; padding: 0; list-style: none; outline: 0 }
.rechecks:not(:has(li)) { position: absolute }
.rechecks > li {
  display: flex; flex-wrap: wrap; align-items: center; gap: 0.6rem 1rem; padding: 0.6rem;
  border: 1px solid var(--border); border-radius: calc(var(--radius) * 1.5); background: var(--card);
}
.rechecks button { flex: 1 0 auto; min-height: 2.75rem }

.bundle-tag {
  display: grid; place-content: center; align-self: stretch; min-width: 4.25rem; padding: 0.4rem 0.5rem;
  border-radius: var(--radius); background: var(--warning-soft); color: var(--warning); text-align: center;
}
.bundle-tag small { color: inherit; font-size: 0.7rem }
.bundle-tag strong { font-size: 1.5rem; line-height: 1.1; font-variant-numeric: tabular-nums }

.missed { flex: 99 1 12rem; gap: 0.35rem }
