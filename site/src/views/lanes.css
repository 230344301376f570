/* A lane has a column for each minute, so clips that overlap fall into rows of their own. */
.lane {
  display: grid;
  grid-template-columns: repeat(var(--minutes), minmax(0, 1fr));
  grid-auto-flow: dense;
  row-gap: 2px;
  min-height: 37px;
  padding: 2px 0;
  border-top: 1px solid var(--line);
  background: linear-gradient(90deg, #ffffff0a 1px, transparent 0) 0 0 / calc(500% / var(--minutes));
}

.clip {
  position: relative;
  display: grid;
  align-content: center;
  justify-content: stretch;
  gap: 0;
  min-width: 0;
  height: 32px;
  min-height: 0;
  margin-right: 1px;
  padding: 0;
  overflow: hidden;
  border-radius: 5px;
  background: var(--tone);
  color: #0c1226;
  line-height: 1.15;
  text-align: left;
  text-indent: 6px;
  cursor: grab;
  touch-action: pan-y;
}

.clip :is(b, small) { overflow: hidden; color: inherit; font-size: 0.72rem; text-overflow: ellipsis; white-space: nowrap }
/* A clip with nothing on its second line lets its name run on to it. */
.clip:has(small:empty) b { padding-inline: 6px 4px; text-indent: 0; white-space: normal }
.clip::after { content: ""; position: absolute; inset: 0 0 0 auto; width: min(10px, 33%); background: linear-gradient(#0005, #0005) center / 2px 14px no-repeat; cursor: ew-resize }
.clip.unsafe { background: var(--alarm) }
.clip.skipped { border: 1px dashed var(--alarm); background: #3a1c2e; color: #ffc9cb }
.clip[aria-pressed="true"] { box-shadow: 0 0 0 1px var(--panel), 0 0 0 3px #fff; z-index: 1 }

.add { display: flex; flex: 1; align-items: center; justify-content: space-between; height: 32px; padding-right: 2px; color: var(--tone); font-size: 0.8125rem; font-weight: 600 }
.add :global(svg) { box-sizing: content-box; padding: 3px; border-radius: 5px; background: var(--line); color: var(--foreground) }
.add:hover :global(svg) { background: var(--tone); color: var(--panel) }
.offer { display: grid; padding-block: 3px; text-align: left }
.offer small { color: var(--muted-foreground) }

/* In a short window, each clip's two lines share one, so that every lane stays in sight. */
@media (max-height: 760px) and (min-width: 1001px) {
  .lane { min-height: 27px; padding: 1px 0 }
  .clip { display: block; height: 24px; text-overflow: ellipsis; white-space: nowrap }
  .clip:has(small:empty) b { padding: 0; white-space: nowrap }
  .clip small { display: inline; margin-left: 4px }
  .add { height: 26px }
}
