.leads { container-type: inline-size; outline: none }
ol { display: grid; gap: 0.45rem; margin: 0; padding: 0; list-style: none }
p { margin: 0; color: var(--muted-foreground); font-size: 0.88rem }
small { color: var(--muted-foreground); font-size: 0.76rem }
.hidden-count { margin-top: auto; color: var(--foreground); font-size: 0.76rem; text-align: center }

.welcome, .no-leads { display: grid; justify-items: center; gap: 0.7rem; margin: auto 0; padding: 0.75rem; text-align: center }
.welcome h2 { font-size: 1.15rem }
.welcome button { margin-top: 0.4rem }
.welcome > :global(svg) { width: 3rem; height: 3rem; color: var(--inside); stroke-width: 1.3 }
.no-leads > :global(svg) { width: 2.2rem; height: 2.2rem; color: var(--muted-foreground); stroke-width: 1.3 }

.lead { display: flex; margin: 0; border: 1px solid #ffb43c73; border-radius: 0.55rem; background: var(--raised) }
.lead.looser { border-color: var(--border); background: none }

.summary {
  display: grid;
  flex: 1;
  grid-template-columns: minmax(0, 1fr) auto;
  align-items: baseline;
  gap: 0 0.5rem;
  min-width: 0;
  padding: 0.45rem 0.7rem;
  border-radius: 0.5rem 0 0 0.5rem;
}

.hide {
  display: grid;
  flex: none;
  place-content: center;
  justify-items: center;
  gap: 0.15rem;
  width: 2.9rem;
  border-left: 1px solid var(--border);
  border-radius: 0 0.5rem 0.5rem 0;
  color: var(--muted-foreground);
  font-size: 0.72rem;
}

.hide :global(svg) { width: 1rem; height: 1rem }
.summary:hover, .hide:hover { background: var(--accent); color: var(--foreground) }

.description { margin-bottom: 0.1rem; font-size: 1rem }
.gap { color: var(--inside); font-size: 0.76rem; font-weight: 600 }
.looser .description { font-size: 0.9rem }
.looser .gap { color: var(--muted-foreground); font-weight: 400 }

.matches { display: grid; grid-column: 1 / -1; grid-template-columns: 10rem minmax(0, 1fr) 2.5rem; align-items: center; font-size: 0.78rem }
.count { padding-block: 0.1rem; line-height: 1.2; text-wrap: balance }
.matches b { font-weight: 400; text-align: right }
.inside { color: var(--inside) }
.outside { color: var(--outside) }
.track { height: 6px; overflow: hidden; border-radius: 3px; background: #ffffff14 }
.track i { display: block; height: 100%; background: currentColor }

.lead.unsure { border: 1px dashed #5b667e; background: none }
.unsure .description, .unsure .gap { color: var(--muted-foreground); font-weight: 400 }
.unsure .track i { opacity: 0.55 }
.timing-warning, .timing-note { display: flex; gap: 0.35rem; color: var(--foreground); font-size: 0.78rem }
.timing-warning { grid-column: 1 / -1; margin-top: 0.15rem; font-weight: 600 }
.timing-warning :global(svg), .timing-note :global(svg) { flex: none; width: 0.9rem; height: 1lh }

/* The third count takes two lines unless there's room for it and a bar. */
@container (width > 27rem) { .matches { grid-template-columns: 16.5rem minmax(0, 1fr) 2.5rem } }
