.mark-needs_look { background: #f5ad2e; color: #3a2500; font-weight: 700 }
.mark-ticked_off { background: #1f7a4d; color: #fff }
.mark-finished { background: color-mix(in oklab, var(--primary-text) 32%, var(--card)) }
.mark-not_reported { background: var(--secondary); color: var(--muted-foreground) }

.bundle-map { display: flex; flex-wrap: wrap; gap: 0.25rem }
.bundle-map span {
  min-width: 2.4rem; padding: 0.4rem 0.3rem; border-radius: 0.3rem;
  font-size: 0.8rem; font-variant-numeric: tabular-nums; text-align: center;
}

.bundle-strip { display: flex; gap: 1px; height: 1.1rem; overflow: hidden; border-radius: 0.25rem }
.bundle-strip.dense { gap: 0 }
.bundle-strip span { flex: 1 }

.legend { display: flex; flex-wrap: wrap; gap: 0.2rem 1rem }
.legend small { display: flex; align-items: center; gap: 0.35rem }
.legend span { width: 0.75rem; height: 0.75rem; border-radius: 0.2rem }

span { print-color-adjust: exact }
