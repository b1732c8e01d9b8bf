@import "stet/look";

@palette { color: #ffb020; gray: cool }

/* Throughout the page, amber means in the box, and blue means the rest. */
.page {
  --inside: #ffb43c;
  --outside: #5aa2ee;
  --p50: #f0369b;
  --p99: #6ff0c0;
  --night: #090d16;
  --panel: #111725;
  --raised: #1a2234;
  --background: var(--night);
  --card: var(--panel);
  --popover: var(--raised);
  --muted: var(--raised);
  --secondary: var(--raised);
  --accent: #252f45;
  --ring: #cfd8ea;
  --border: #252f45;
  max-width: 100rem;
  margin: 0 auto;
  padding: 0.5rem clamp(0.6rem, 2vw, 1.5rem) 2rem;
  font-variant-numeric: tabular-nums;
}

/* A file can be dropped anywhere in the window. */
.window { display: block; min-height: 100dvh; margin: 0; padding: 0; border: 0; border-radius: 0; outline: none; background: none }
.window.dropping::after { content: ""; position: fixed; inset: 0.3rem; z-index: 5; border: 2px dashed #cfd8ea; border-radius: 0.75rem; background: #cfd8ea14; pointer-events: none }

html, body { background: #090d16 }

.masthead { display: flex; flex-wrap: wrap; align-items: center; justify-content: space-between; gap: 0.3rem 1.5rem; margin-bottom: 0.7rem }
.masthead [role="tablist"] { max-width: 100%; margin: 0; font-size: 0.88rem }
h1 { display: flex; align-items: center; gap: 0.65rem; margin: 0; font-size: 1.25rem; letter-spacing: -0.02em }
h2, h3 { margin: 0; font-size: 1rem }

.board { display: grid; grid-template-columns: minmax(0, 1fr) 24.5rem; gap: 0.75rem; margin: 0; padding: 0 }

@media (width >= 78rem) { .board { grid-template-columns: minmax(0, 1fr) 30rem } }
@media (width < 62rem) { .board { grid-template-columns: minmax(0, 1fr) } }

.panel {
  display: flex;
  flex-direction: column;
  gap: 0.6rem;
  min-width: 0;
  padding: 0.9rem 1rem;
  border: 1px solid var(--border);
  border-radius: 0.75rem;
  background: var(--panel);
}

.panel > header, .panel > footer {
  display: flex;
  flex-wrap: wrap;
  align-items: center;
  justify-content: space-between;
  gap: 0.4rem 1rem;
}

.actions { display: flex; flex-wrap: wrap; align-items: center; gap: 0.25rem; margin: -0.3rem -0.5rem -0.3rem 0 }
.map-panel > footer { min-height: 1.4rem; font-size: 0.8rem }
.bounds { color: var(--inside) }
.lines { margin-right: auto; font-size: 0.75rem; color: var(--muted-foreground); align-items: center }
.lines input { margin-block: 0 }
.lines .p50 { color: var(--p50) }
.lines .p99 { color: var(--p99) }

/* A chart's tooltip lies over the next value, which still has to be reachable. */
[role="tooltip"], [role="tooltip"]::before, [role="tooltip"]::after { pointer-events: none }

@media (width < 30rem) {
  .masthead [role="tablist"] { flex: 1 0 100%; flex-wrap: wrap; justify-content: space-between; gap: 0 0.4rem }
  .masthead [role="tab"] { font-size: 0.72rem }
  .map-panel > header { flex-wrap: nowrap; align-items: start; gap: 0 }
  .map-panel > header .actions { flex: none; flex-direction: column; align-items: end }
  .brief { font-size: 0.9rem }
  .panel { padding-inline: 0.7rem }
}
