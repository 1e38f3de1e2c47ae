.pad {
  --code-min-height: 8.5rem;
  --code-max-height: 18rem;
  --code-number: var(--primary-text);
  overflow: hidden;
  background: var(--paper);
}

.short { --code-min-height: 4.5rem }

header {
  display: flex;
  align-items: center;
  justify-content: space-between;
  gap: 0.5rem;
  padding: 0.5rem 0.5rem 0.5rem 1rem;
}

select { width: auto; border-color: transparent; background-color: transparent; box-shadow: none; font-size: 0.8rem }

.pad :global(.viewer-frame) { border: 0; border-radius: 0; background: transparent }
.pad :global(.code-field) { font-size: 1rem }
.pad :global(textarea::selection) { color: transparent }
.pad :global(.is-marked) { background: var(--highlighter) }
.has-problems :global(.is-marked) { background: var(--destructive-soft); text-decoration: underline wavy var(--loss); text-underline-offset: 0.25em }
.pad :global(.viewer-frame), .pad :global(.viewer-frame *) { outline: 0 !important; box-shadow: none !important }
.pad:has(:global(textarea:focus)) { outline: 2px solid var(--ring); outline-offset: -1px }

.years-written { margin: 0; padding: 0.5rem 1rem; background: var(--warning-soft); color: var(--warning); font-size: 0.875rem }

.problems { margin: 0; padding: 0; list-style: none }
.problems li { padding: 0.5rem 1rem; background: var(--destructive-soft); color: var(--destructive); font-size: 0.875rem }

@media (width >= 72rem) {
  .pad :global(.code-field) { font-size: 0.875rem }
}

@media (width < 60rem) {
  .pad { --code-min-height: 4.5rem }
}
