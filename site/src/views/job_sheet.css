.paper { max-width: 58rem; margin: 24px auto; padding: clamp(16px, 4vw, 44px); border-radius: 6px; background: #fff; color: var(--foreground); overflow-wrap: break-word }
.paper > * { margin-bottom: 18px }
p { margin: 0 }
header { display: flex; align-items: start; justify-content: space-between; gap: 16px }
h2 { margin: 8px 0 0; font-size: 1.6rem; overflow-wrap: anywhere }
h3 { margin: 0 0 4px; font-size: 0.875rem }

.stamp { padding: 2px 8px; border: 2px solid; border-radius: 4px; color: #8a5a00; font-size: 0.75rem; font-weight: 700; letter-spacing: 0.1em; text-transform: uppercase }
.sheet-verdict { padding: 10px 14px; border-left: 4px solid; background: var(--success-soft); color: var(--success) }
.sheet-verdict.stop { background: var(--destructive-soft); color: var(--destructive) }
.facts { display: flex; flex-wrap: wrap; justify-content: space-between; gap: 12px 24px; font-size: 0.8125rem }.facts section { max-width: 18rem }
.allowances { padding: 10px 14px; border: 1px solid; break-inside: avoid }

.tick { display: inline-block; min-width: 3.4em; text-align: left; white-space: nowrap }
.tick::before { content: ""; display: inline-block; width: 13px; height: 13px; margin-right: 8px; border: 1px solid; border-radius: 2px; vertical-align: -2px }
.instruction { padding-block: 2px; white-space: normal }
.step-warning { color: var(--destructive); font-size: 0.8125rem; font-weight: 600 }

.fine { margin-top: 18px; color: var(--muted-foreground); font-size: 0.8125rem }
footer { display: flex; gap: 24px; margin-top: 48px; break-inside: avoid }
footer span { flex: 1; border-top: 1px solid; font-size: 0.75rem }

@media print {
  .paper { max-width: none; margin: 0; padding: 4px 16px }
  button { display: none }
}
