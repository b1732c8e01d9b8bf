.heat-map {
  --plot-height: clamp(15rem, 39vh, 28rem);
  display: grid;
  grid-template:
    ". markers" 1.4rem
    "durations plot" var(--plot-height)
    ". times" 1.4rem
    ". keys" auto / 3.1rem minmax(0, 1fr);
  color: var(--muted-foreground);
  font-size: 0.72rem;
  white-space: nowrap;
  user-select: none;
}

.plot { grid-area: plot; position: relative; background: var(--night) }
svg { display: block; width: 100%; height: 100% }
g path { fill: var(--shade); shape-rendering: crispEdges }
.unfiltered path { fill: #171b24 }
.mortar { stroke: var(--night); stroke-opacity: 0.75; vector-effect: non-scaling-stroke }

.outside {
  --ramp-0: #263d66; --ramp-1: #2f5391; --ramp-2: #376dbb; --ramp-3: #448ada;
  --ramp-4: #62aaee; --ramp-5: #92cdf9; --ramp-6: #cfecff;
}

.inside {
  --ramp-0: #8f5516; --ramp-1: #cc7a17; --ramp-2: #f7a12b; --ramp-3: #ffc257;
  --ramp-4: #ffd985; --ramp-5: #ffeab5; --ramp-6: #fff8e3;
}

.shade-0 { --shade: var(--ramp-0) }
.shade-1 { --shade: var(--ramp-1) }
.shade-2 { --shade: var(--ramp-2) }
.shade-3 { --shade: var(--ramp-3) }
.shade-4 { --shade: var(--ramp-4) }
.shade-5 { --shade: var(--ramp-5) }
.shade-6 { --shade: var(--ramp-6) }

.markers, .duration-axis, .time-axis { position: relative }
.markers { grid-area: markers; z-index: 1; pointer-events: none }
.duration-axis { grid-area: durations }
.time-axis { grid-area: times }
.markers span { position: absolute; translate: -50% 0; color: var(--foreground) }
.duration-axis span { position: absolute; right: 0.5rem; translate: 0 50% }
.time-axis span { position: absolute; top: 0.35rem; translate: -50% 0 }
.time-axis span:first-child { translate: none }
.time-axis span:last-child { translate: -100% 0 }

.markers span::after {
  content: "";
  position: absolute;
  top: 1.15rem;
  left: 50%;
  height: calc(var(--plot-height) + 0.25rem);
  border-left: 1px dashed #ffffff55;
}

/* It keeps its room while it's hidden, so that nothing moves as the focus comes and goes. */
.key-hint { grid-area: keys; visibility: hidden; margin: 0.15rem 0 -0.3rem; line-height: 1.25; white-space: normal }
.key-hint b { color: var(--foreground) }
.plot:has(:global(:focus-visible)) ~ .key-hint { visibility: visible }

.legend { display: flex; align-items: center; gap: 0.6rem; color: var(--muted-foreground); font-size: 0.75rem }
.legend ol { display: flex; gap: 1px; margin: 0; padding: 0; list-style: none }
.legend li { width: 1.75rem; margin: 0; background: var(--shade); color: white; font-size: 0.66rem; text-align: center }
.legend li:nth-child(n + 4) { color: var(--night) }

@media (width < 40rem) {
  .heat-map { font-size: 0.66rem }
  .mortar, .time-axis span:nth-child(even) { display: none }
}
