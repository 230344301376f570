.timeline { --names: 104px; min-width: 0; border-top: 1px solid var(--line); background: var(--panel) }
.toolbar { display: flex; flex-wrap: wrap; align-items: center; gap: 8px 16px; min-height: 54px; padding: 8px 16px }
.transport { display: flex; align-items: center; gap: 12px }
.transport button { width: 88px }
.clock { min-width: 6.5rem; color: var(--muted-foreground); white-space: nowrap }
.clock b { color: var(--foreground); font-size: 1.05rem }
.hint { flex: 1 1 20rem; margin: 0; color: var(--muted-foreground); font-size: 0.8125rem }

.scroller { overflow-x: auto; padding: 0 16px 12px 0 }
.tracks { position: relative; display: grid; grid-template-columns: var(--names) minmax(0, 1fr); user-select: none }

.ruler { position: relative; height: 26px }
.ruler span { position: absolute; bottom: 0; padding: 0 4px 2px; border-left: 1px solid var(--line); font-size: 0.72rem; color: var(--muted-foreground) }
.ruler input { position: absolute; inset: 0 auto 0 0; z-index: 1; height: 100%; min-height: 0; margin: 0; padding: 0; appearance: none; opacity: 0; cursor: ew-resize }
.ruler input::-webkit-slider-thumb { appearance: none; width: 1px; height: 26px; border: 0 }
.ruler input::-moz-range-thumb { width: 1px; border: 0 }

.overlay { position: absolute; inset: 0 0 0 var(--names); z-index: 2; pointer-events: none }
.playhead { position: absolute; inset-block: 0; width: 2px; margin-left: -1px; background: #fff }
.playhead::before { content: ""; position: absolute; left: -6px; width: 14px; height: 12px; background: inherit; clip-path: polygon(0 0, 100% 0, 100% 45%, 50% 100%, 0 45%) }
.tracks:has(input:focus-visible) .playhead { box-shadow: 0 0 4px 1px var(--ring) }
