.opener { display: flex; flex: 1 1 20rem; max-width: max-content; align-items: center; gap: 0.6rem }
.opener :global(button) { flex: none }
.opener small { max-width: 17.5rem; color: var(--muted-foreground); font-size: 0.72rem; line-height: 1.25 }
.opener b { color: var(--foreground); font-weight: 600 }

p { margin: 0 }
/* A file can be dropped while the page is scrolled down. */
.refusal { position: sticky; top: 0.5rem; z-index: 4; display: flex; align-items: center; justify-content: space-between; gap: 0.5rem; margin-bottom: 0.75rem; overflow-wrap: anywhere }
.refusal button { flex: none }
.brief { overflow-wrap: anywhere }

.skipped { margin: -0.3rem 0 0.3rem; font-size: 0.8rem }
.skipped ul { margin: 0; padding: 0; color: var(--muted-foreground); list-style: none }
.skipped li { margin: 0 }

.missing-file { grid-column: 1 / -1; align-items: center; padding-block: 4rem; text-align: center; overflow-wrap: anywhere }
.missing-file p { max-width: 30rem; color: var(--muted-foreground); font-size: 0.88rem }
.missing-file > :global(svg) { width: 3rem; height: 3rem; color: var(--muted-foreground); stroke-width: 1.3 }
