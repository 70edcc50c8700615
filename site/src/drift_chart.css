.chart {
  display: grid;
  grid-template-columns: auto minmax(0, 1fr);
  column-gap: .5rem;
  color: var(--muted-foreground);
  font-size: .75rem;
  font-variant-numeric: tabular-nums;
}

.clock { display: flex; flex-direction: column; justify-content: space-between; line-height: 0 }
.dates { grid-column: 2; position: relative; height: 1.5rem }
.dates span { position: absolute; padding: .375rem 0 0 .25rem; border-left: 1px solid var(--border); white-space: nowrap }

svg { display: block; width: 100%; height: 17rem; background: var(--card); outline: 1px solid var(--border); border-radius: 2px }
line { stroke: var(--border); vector-effect: non-scaling-stroke }
.tone-free { fill: var(--tone); shape-rendering: crispEdges }
.shift { fill: var(--tone) }
.shift:hover { fill: var(--foreground) }
