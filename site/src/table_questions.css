.asking { grid-template-columns: 1fr 1fr; gap: 0.75rem; align-items: start }
.asking > div:first-of-type, .asking :global(.form-error) { grid-column: 1 / -1 }
.asking > button { justify-self: stretch; margin-top: 1.7rem }
.asking:has(:global(label select)) > button { grid-column: 1 / -1; margin-top: 0 }

.question { display: grid; gap: 0.5rem }
.question > * { margin: 0 }
.question strong { color: var(--foreground) }
.question :global(.headline) { font-weight: 600 }
