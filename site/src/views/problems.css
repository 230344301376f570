.problems { gap: 6px }
p { margin: 0 }
ul { display: grid; min-height: 0; overflow-y: auto; gap: 6px; margin: 0; padding: 0; list-style: none }
li { margin: 0 }

.job-title { font-size: 1rem; font-weight: 600; line-height: 1.25 }
.verdict { display: flex; align-items: center; gap: 8px; color: var(--alarm); font-size: 1rem; font-weight: 600 }
.verdict.clear { color: var(--success) }

.finding { display: grid; grid-template-columns: 1fr auto; align-items: baseline; gap: 1px 8px; width: 100%; padding: 3px 10px; line-height: 1.35; border: 1px solid var(--line); border-radius: 8px; font-size: 0.8125rem; text-align: left; white-space: normal }
.finding:hover { background: #ffffff0d }
.finding.now { border-color: var(--alarm); background: #ff63691a }
.finding :is(span, small) { color: var(--muted-foreground) }
.finding span { grid-column: 1 / -1; text-wrap: balance }

.suggestion { display: grid; gap: 6px; color: var(--muted-foreground); font-size: 0.8125rem; line-height: 1.35 }
.suggestion button { border: 0; background: var(--weights); color: #0c1226; font-weight: 600 }
.suggestion button:hover { filter: brightness(1.1) }
.suggestion :global(svg) { color: inherit }
