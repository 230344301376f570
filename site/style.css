@import "stet/look";

@palette { color: #6f8dff; gray: cool }

/* Each piece of equipment keeps its color in the side view, the gauges and the timeline. */
:root {
  --motor: #4fd6c2;
  --brake: #7ea6ff;
  --pin: #c89cff;
  --hoist: #f5cb5c;
  --bolts: #b4bfd6;
  --weights: #eda06b;
  --alarm: #ff6369;
  --font-size: 14px;
  --panel: #0f1528;
  --line: #252e4d;
  --background: light-dark(#ffffff, #0f1528);
  --card: light-dark(#ffffff, #141b33);
  --popover: light-dark(#ffffff, #182040);
  --border: light-dark(#dde1ea, #252e4d);
}

.tone-motor, .tone-tilt { --tone: var(--motor) }
.tone-brake { --tone: var(--brake) }
.tone-pin { --tone: var(--pin) }
.tone-hoist { --tone: var(--hoist) }
.tone-bolts { --tone: var(--bolts) }
.tone-weights { --tone: var(--weights) }

.app { display: flow-root; min-height: 100dvh; background: var(--panel); font-variant-numeric: tabular-nums }
.app * { scrollbar-color: #46537f transparent; scrollbar-width: thin }

.top {
  display: flex;
  flex-wrap: wrap;
  align-items: center;
  gap: 4px 28px;
  min-height: 52px;
  padding: 4px 16px;
  border-bottom: 1px solid var(--line);
}

.top h1 { display: flex; align-items: center; gap: 8px; margin: 0; font-size: 1rem }
.top h1 svg { width: 22px; height: 22px; color: var(--hoist) }
.job-buttons { display: flex; gap: 2px; margin-left: auto }

.planner { display: grid; grid-template: minmax(300px, 1fr) auto / minmax(0, 1fr); height: calc(100dvh - 52px) }
.stage { display: grid; grid-template: minmax(0, 1fr) / clamp(300px, 29vw, 400px) minmax(0, 1fr) 310px }
.picture { position: relative; min-height: 0; overflow: hidden }

.panel { display: flex; flex-direction: column; gap: 14px; padding: 12px 16px; overflow-y: auto; overflow-wrap: anywhere }

.panel h2 {
  margin: 0 0 4px;
  color: var(--muted-foreground);
  font-size: 0.7rem;
  font-weight: 600;
  letter-spacing: 0.08em;
  text-transform: uppercase;
}

.tilt-caution { margin: 0; color: var(--warning); font-size: 0.8125rem; line-height: 1.35 }
.paper .tilt-caution { margin: -10px 0 18px; padding: 10px 14px; border-left: 4px solid; background: var(--warning-soft); font: inherit }

.track-name {
  position: sticky;
  left: 0;
  z-index: 3;
  display: flex;
  align-items: center;
  margin-right: 7px;
  padding-left: 16px;
  background: var(--panel);
  color: var(--muted-foreground);
  font-size: 0.75rem;
}

[role="tablist"] { margin: 0; border: 0; box-shadow: none }
[role="tabpanel"] { margin: 0; padding: 0 }

.telescope { display: grid; grid-template-columns: minmax(0, 1fr) minmax(0, 720px); align-items: start }
.telescope figure { position: sticky; top: 0; margin: 0; padding: 24px 0 24px 24px }
.telescope .picture { max-height: 80dvh; width: 100%; aspect-ratio: 64 / 50; border-radius: 12px }
.telescope figcaption { padding: 10px; font-size: 0.9rem; text-align: center }

.entries { display: grid; grid-template-columns: minmax(0, 1fr); gap: 24px; padding: 24px }
.entries section { display: grid; grid-template-columns: minmax(0, 1fr); gap: 10px }
.entries header { display: flex; align-items: center; justify-content: space-between }
.entries h2 { margin: 0; font-size: 1.1rem }
.fields { display: grid; grid-template-columns: repeat(auto-fit, minmax(7rem, 1fr)); align-items: start; gap: 12px }
.job-fields { display: grid; grid-template-columns: minmax(0, 1fr) 10rem 10rem; gap: 12px }
:is(.fields, .job-fields) label { margin: 0 }
.row-buttons { display: inline-flex }
.row-buttons button { margin: 0 }
.two-lines { display: grid; overflow-wrap: anywhere; white-space: normal }

/* A narrow screen stacks everything, with the timeline right under the side view. */
@media (max-width: 1000px) {
  .top { padding-top: 10px }
  .planner { display: flex; flex-direction: column; height: auto }
  .stage { display: contents }
  .stage .picture { height: min(72vw, 46dvh) }
  .panel { order: 1; border-top: 1px solid var(--line) }
  .telescope { display: block }
  .telescope figure { position: static; padding: 16px 16px 0 }
  .entries { padding: 16px }
  .job-fields { grid-template-columns: repeat(2, minmax(0, 1fr)); align-items: end }
  .job-fields > :first-child { grid-column: 1 / -1 }
}

@media print {
  .app { min-height: 0; background: none }
  .top { display: none }
}
