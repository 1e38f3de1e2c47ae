.pad {
  --code-min-height: 8.5rem;
  --code-max-height: 18rem;
  overflow: hidden;
  background: var(--paper);
}

.short { --code-min-height: 4.5rem }

header {
  display: flex;
  align-items: center;
  justify-content: space-between;
  gap: 0.5rem;
  padding: 0.5rem 0.5rem 0.5rem 1rem;
}

select { width: auto; border-color: transparent; background-color: transparent; box-shadow: none; font-size: 0.8rem }

.pad :global(.viewer-frame) { border: 0; border-radius: 0; outline: 0; background: transparent; box-shadow: none }
.pad :global(.code-field) { font-size: 1rem }
.pad :global(.is-marked) { background: var(--highlighter) }
.has-problems :global(.is-marked) { background: var(--destructive-soft); text-decoration: underline wavy var(--loss); text-underline-offset: 0.25em }
.pad :global(.viewer-frame *) { outline: 0 }
.pad:has(:global(textarea:focus)) { outline: 2px solid var(--ring); outline-offset: -1px }

.problems { margin: 0; padding: 0; list-style: none }
.problems li { padding: 0.5rem 1rem; background: var(--destructive-soft); color: var(--destructive); font-size: 0.875rem }
