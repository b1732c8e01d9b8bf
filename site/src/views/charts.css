.charts { grid-column: 1 / -1 }
.charts > header { display: flex; flex-wrap: wrap; align-items: baseline; gap: 0.2rem 1.25rem; margin: 0.1rem 0.25rem 0.55rem }
ol, ul, li { margin: 0; list-style: none }
ol, ul { padding: 0 }

.inside { color: var(--inside) }
.outside { color: var(--outside) }

.key { display: flex; flex: 1 1 20rem; flex-wrap: wrap; align-items: baseline; gap: 0 1rem; margin: 0; font-size: 0.82rem }
.key small { margin-left: auto; color: var(--muted-foreground); font-size: 0.75rem }
.key span::before { content: ""; display: inline-block; width: 0.9rem; height: 0.45rem; margin-right: 0.35rem; border-radius: 2px; background: currentColor }

.cards { display: grid; grid-template-columns: repeat(4, minmax(0, 1fr)); gap: 0.75rem }
.chart { --row-height: 1.5rem; gap: 0.35rem; outline: none }
h3 { font-size: 0.92rem }
.verdict { color: var(--muted-foreground); font-size: 0.78rem }
.verdict.clear { color: var(--inside); font-weight: 600 }

/* The two bars share the middle column, and each one's percentage has a column of its own. */
.value {
  display: grid;
  grid-template: 1fr 1fr / var(--name-width, 5.2rem) minmax(0, 1fr) auto auto;
  align-items: center;
  gap: 1px 0.45em;
  width: calc(100% + 0.8rem);
  height: var(--row-height);
  margin: 0 -0.4rem;
  padding: 0 0.4rem;
  border-radius: 0.3rem;
  font-size: 0.8rem;
  white-space: nowrap;
}

.value:hover:enabled, .value[aria-pressed="true"] { background: var(--accent) }
.value:disabled { opacity: 0.4 }

.name { grid-area: 1 / 1 / 3 }
.long-names { --name-width: 45% }
.long-names .value { height: auto; min-height: var(--row-height); padding-block: 0.25rem }
.long-names .name { display: -webkit-box; -webkit-box-orient: vertical; -webkit-line-clamp: 2; overflow: hidden; padding-right: 0.4rem; line-height: 1.15; white-space: normal }
/* Breaking only between words would leave "GET" a line to itself, and cut its path short. */
.long-names .name > span { line-break: anywhere }
.bar { display: contents }
.bar i { grid-column: 2; min-width: 2px; height: 7px; border-radius: 0 2px 2px 0; background: currentColor }
.bar i.none { visibility: hidden }
.bar b { grid-row: 1 / 3; width: 2.4rem; font-size: 0.75rem; font-weight: 400; text-align: right }
.inside i { grid-row: 1; align-self: end }
.outside i { grid-row: 2; align-self: start }
.inside b { grid-column: 3 }
.outside b { grid-column: 4 }
.name + .outside i { grid-row: 1 / 3; align-self: center; height: 10px }

.others .name { color: var(--muted-foreground); font-style: italic }
.others i { opacity: 0.45 }
.tiny .name { color: var(--muted-foreground) }
.tiny i { background: none; box-shadow: inset 0 0 0 1px currentColor; opacity: 0.7 }

/* A pinned value is boxed off, so that it isn't taken for the head of the ranking. */
.pinned { margin: 0 -0.5rem; padding: 0.15rem 0.5rem 0.4rem; border-radius: 0.5rem; background: var(--raised) }
.pin-heading { display: flex; align-items: center; gap: 0.3rem; color: var(--muted-foreground); font-size: 0.75rem }
.pin-heading :global(svg) { width: 0.8rem; height: 0.8rem }
.pin-heading button { margin: 0 -0.4rem 0 auto }
.counts { margin: 0; font-size: 0.75rem }

@media (width < 68rem) { .cards { grid-template-columns: repeat(2, minmax(0, 1fr)) } }
@media (width < 36rem) { .cards { grid-template-columns: minmax(0, 1fr) } }
@media (pointer: coarse) { .chart { --row-height: 2rem } }
