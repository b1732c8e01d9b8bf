.filter-bar { display: flex; flex-wrap: wrap; align-items: center; gap: 0.3rem 0.5rem; min-height: 1.6rem; margin-top: -0.45rem; outline: none; font-size: 0.82rem }
.showing { color: var(--muted-foreground) }

.filter {
  display: inline-flex;
  align-items: center;
  gap: 0.3rem;
  width: auto;
  max-width: 100%;
  padding: 0.1rem 0.4rem 0.1rem 0.65rem;
  border-radius: 1rem;
  background: #dfe7f5;
  color: var(--night);
  font-weight: 600;
}

.filter:hover { background: white }
.filter > span { min-width: 0 }
.filter > :global(svg) { flex: none }

/* A phone can't point at a value to see all of it, so it gets three lines before it's cut short. */
.tag[title] { display: -webkit-inline-box; -webkit-box-orient: vertical; -webkit-line-clamp: 3; max-width: min(100%, 28rem); overflow: hidden; overflow-wrap: anywhere; vertical-align: bottom; white-space: normal }

/* It takes only the room that's left, so that it never pushes the page down under the pointer. */
.preview { flex: 1 1 0; overflow: hidden; font-style: italic; text-align: right; text-overflow: ellipsis; white-space: nowrap; padding-right: 2px }
