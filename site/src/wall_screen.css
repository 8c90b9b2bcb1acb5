.wall {
  display: flex; flex-direction: column; gap: 0.8em; min-height: 100dvh; padding: 1em 3em;
  background: var(--background); color: var(--foreground); font-size: max(0.8rem, 1.2vw);
}
.wall :global(:is(p, h1)) { margin: 0 }
.wall :global(:is(.badge, small)) { height: auto; font-size: 0.75em; line-height: 1.6 }
.wall :global(.badge) { gap: 0.4em; padding-inline: 0.5em }
.wall :global(svg) { width: 1em; height: 1em }
.wall .eyebrow { font-family: var(--font-sans); font-size: 1.2em }

.latest { margin-block: auto; font-size: 2em }
.latest :global(h3) { font-size: 1.9em; line-height: 1.15 }
.latest :global(.as-typed) { line-height: 1.35 }
.run-on :global(.as-typed) { white-space: normal }
.latest :global(.instruction-number) { font-size: 1.35em }

.behind { display: flex; flex-wrap: wrap; align-items: center; gap: 0.5em; font-size: 1.7em }
.table-tile { padding: 0.2em 0.6em; border-radius: 0.3em; background: #f5ad2e; color: #3a2500; font-weight: 700 }
.crowded { display: grid; grid-template-columns: repeat(auto-fill, minmax(2.5em, 1fr)); gap: 0.2em; font-size: 1.25em }
.crowded > :first-child { grid-column: 1 / -1 }
.crowded .table-tile { padding: 0; line-height: 1.45; text-align: center }
.more-tables { grid-column: span 4; padding-left: 0.4em }

.earlier { display: grid; grid-template-columns: repeat(auto-fill, minmax(max(16rem, 24vw), 1fr)); gap: 2em }
.earlier:not(:empty) { padding-top: 0.8em; border-top: 1px solid var(--border) }
.earlier :global(.as-typed) { display: none }
