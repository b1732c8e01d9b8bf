.filter-bar { display: flex; flex-wrap: wrap; align-items: center; gap: 0.3rem 0.5rem; min-height: 1.6rem; margin-top: -0.45rem; outline: none; font-size: 0.82rem }
.showing { color: var(--muted-foreground) }

.filter {
  display: inline-flex;
  align-items: center;
  gap: 0.3rem;
  width: auto;
  max-width: 100%;
  padding: 0.1rem 0.4rem 0.1rem 0.65rem;
  border-radius: 1rem;
  background: #dfe7f5;
  color: var(--night);
  font-weight: 600;
}

.filter:hover { background: white }
.filter > span { min-width: 0 }
.filter > :global(svg) { flex: none }

/* It takes only the room that's left, so that it never pushes the page down under the pointer. */
.preview { flex: 1 1 0; overflow: hidden; font-style: italic; text-align: right; text-overflow: ellipsis; white-space: nowrap; padding-right: 2px }
