.matrix { display: block; width: 100%; margin-inline: auto; user-select: none }

.relation { fill: none; stroke: var(--input); stroke-width: 1.25 }
.relation.in-chain { stroke: var(--primary-text); stroke-width: 3.5 }

.layer { cursor: pointer; scroll-margin: 5rem; outline: none }
.paper { fill: var(--card); stroke: var(--input) }
.soil { fill: var(--soil) }
.undated .paper { stroke-dasharray: 4 3 }
.layer:hover .paper { stroke: var(--foreground); stroke-width: 2 }
.layer.in-chain .paper { stroke: var(--primary-text); stroke-width: 3 }
.layer[aria-pressed=true] .paper { stroke: var(--primary-text); stroke-width: 6; paint-order: stroke }
.layer:focus-visible .paper { stroke: var(--ring); stroke-width: 4; stroke-dasharray: 2 2 }

text { fill: var(--foreground); font-size: 12.5px }
.equals { font-size: 15px; font-weight: 700; text-anchor: middle; dominant-baseline: central }
.equals.in-chain { fill: var(--primary-text) }
.layer-number { font-weight: 700; font-size: 13.5px }
.layer-date { text-anchor: end; font-size: 13.5px; font-variant-numeric: tabular-nums }
.layer-date.moved { fill: var(--moved); font-weight: 700 }
.undated .layer-date:not(.moved) { fill: var(--muted-foreground); font-style: italic }
.coin { fill: var(--coin); stroke: var(--coin-edge); stroke-width: 1.25 }
.alarm circle { fill: var(--destructive-fill) }
.alarm text { fill: var(--destructive-foreground); font-weight: 700; text-anchor: middle }

.matrix-key {
  display: flex; flex-wrap: wrap; gap: .35rem 1.1rem; margin: 0; padding: .7rem 1rem 0;
  list-style: none; font-size: .8rem; color: var(--muted-foreground);
}
.matrix-key li { display: flex; align-items: center; gap: .4rem; margin: 0 }
.key-soil { width: 1.6rem; height: .7rem; border-radius: 3px; background: linear-gradient(to right, transparent, var(--soil)); opacity: .6 }
.key-coin { width: .7rem; height: .7rem; border-radius: 50%; background: var(--coin); border: 1px solid var(--coin-edge) }
.key-moved { color: var(--moved); font-size: .7rem }
.key-alarm {
  width: .95rem; border-radius: 50%; line-height: .95rem; text-align: center; font-size: .7rem; font-weight: 700;
  background: var(--destructive-fill); color: var(--destructive-foreground);
}
