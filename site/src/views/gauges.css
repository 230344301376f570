.reading strong { font-size: 2.1rem; line-height: 1.1; letter-spacing: -0.02em }
.reading p { margin: 0; color: var(--muted-foreground) }
.reading b { color: var(--foreground) }
.reading.over :is(strong, span, p:not(.entered)) { color: var(--alarm) }

.gauges { display: grid; gap: 7px }
.gauge { display: grid; grid-template-columns: 1fr auto; gap: 2px; font-size: 0.8125rem }
.gauge b { color: var(--tone) }
.gauge.idle, .gauge.idle b { color: var(--muted-foreground); font-weight: 400 }
.gauge.over { --tone: var(--alarm); color: var(--alarm) }
.bar { grid-column: 1 / -1; height: 5px; border-radius: 3px; background: var(--line); overflow: hidden }
.bar div { height: 100%; background: var(--tone) }

.totals { display: grid; grid-template-columns: repeat(3, 1fr); gap: 0; margin: 0 0 6px }
.totals > div { display: block }
.totals dt { font-size: 0.75rem; color: var(--muted-foreground) }
.totals dd { margin: 0; font-weight: 600 }

.ledger { list-style: none; margin: 0; padding: 0; font-size: 0.75rem }
.ledger li { display: flex; justify-content: space-between; gap: 8px; margin: 0; padding: 2px 0; border-top: 1px solid var(--line) }
.place { color: var(--muted-foreground); text-align: right }
