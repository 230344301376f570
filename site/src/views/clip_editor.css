.editor { display: flex; flex: 1 1 30rem; flex-wrap: wrap; align-items: center; gap: 6px 14px; padding-left: 12px; border-left: 3px solid var(--tone) }
.editor b { color: var(--tone) }
.editor :global(label) { display: flex; align-items: center; gap: 6px; margin: 0; color: var(--muted-foreground); font-weight: 400; white-space: nowrap }
.editor :global(input), select { height: 30px; min-height: 0; padding-block: 0; color: var(--foreground) }
.editor :global(input) { width: 4.4rem }
.editor :global(input.long) { width: 5.6rem }
select { width: auto; max-width: 14rem }
.note { font-size: 0.8125rem }
