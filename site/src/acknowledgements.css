.unheard {
  display: flex; flex-wrap: wrap; gap: 1.25rem 2.5rem; padding: 1.25rem; scroll-margin-top: 14rem;
  border: 2px solid var(--primary); border-radius: calc(var(--radius) * 1.5); background: var(--selected);
}
.unheard > .stack { flex: 99 1 20rem; font-size: 1.1rem }
.unheard > form { flex: 1 1 15rem; gap: 0.6rem; align-content: start }
.unheard input { height: 3.25rem; font-size: 1.6rem; font-weight: 700; text-align: center }
.run-field { display: grid; gap: 0.25rem }
.run-field strong { display: block }
.run-field + .run-field { padding-top: 0.6rem; border-top: 1px solid var(--border) }
.unheard button { width: 100%; min-height: 2.9rem; font-size: 1rem }

.heard {
  display: flex; align-items: center; justify-content: space-between; gap: 0.5rem;
  padding-top: 0.5rem; border-top: 1px solid var(--border);
}
.heard p { display: grid }
