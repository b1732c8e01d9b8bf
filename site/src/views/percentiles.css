.percentiles { --label: 3.6rem; --overhang: 3.6rem }
.long-figures { --overhang: 5.4rem }
dl { display: grid; flex: 1; grid-template-columns: 1fr; gap: 0; margin: 0 }
dt { color: var(--foreground); font-size: 0.82rem; font-weight: 600 }
small { color: var(--muted-foreground); font-size: 0.76rem }

.comparison { display: grid; grid-template-columns: var(--label) 1fr var(--overhang); align-items: center; gap: 0; border-top: 1px solid var(--border) }

/* There's a faint rule at each factor of ten, which is ten rows of the map's 35. */
dd {
  display: grid;
  align-content: center;
  align-self: stretch;
  min-height: 3rem;
  margin: 0;
  background: linear-gradient(to right, #ffffff12 1px, transparent 1px) 0 0 / calc(100% * 10 / 35);
}

.inside { color: var(--inside) }
.outside { color: var(--outside) }
.reading { position: relative; height: 1.1rem; background: linear-gradient(to right, transparent, currentColor) center / 100% 2px no-repeat }
.reading::after { content: ""; position: absolute; top: calc(50% - 4px); right: -4px; width: 8px; height: 8px; border-radius: 50%; background: currentColor }
.reading b { position: absolute; left: calc(100% + 0.55rem); font-size: 0.78rem; font-weight: 600; line-height: 1.1rem; white-space: nowrap }

.scale { position: relative; height: 1rem; margin: -0.4rem var(--overhang) 0 var(--label); color: var(--muted-foreground); font-size: 0.72rem }
.scale span { position: absolute; translate: -50% 0; white-space: nowrap }

.line { fill: none; stroke-width: 2; vector-effect: non-scaling-stroke }
.p50 { stroke: var(--p50) }
.p99 { stroke: var(--p99) }
