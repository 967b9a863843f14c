.map {
  --night: #1f1715;
  margin: 0;
  overflow: hidden;
  border: 1px solid #3a2c27;
  border-radius: 18px;
  background: radial-gradient(circle at 50% 47%, #3d241a, var(--night) 62%);
  color: #f4e8dc;
}
.map :global(.zoomable-frame) { background: none; border: 0 }

svg { display: block; width: 100%; max-height: max(30rem, 100dvh - 15.5rem); user-select: none }
text { text-anchor: middle; dominant-baseline: central }

figcaption {
  display: flex;
  flex-wrap: wrap;
  align-items: center;
  justify-content: space-between;
  gap: 0 1rem;
  margin: 0;
  padding: 0.6rem 1rem;
  border-top: 1px solid #3a2c27;
  font-size: 0.8rem;
  color: #c5b3a5;
}
figcaption b { color: #fff }

.wedge { cursor: pointer; color: oklch(0.8 0.1 var(--hue)) }
.wedge text { fill: currentColor; font-size: 13px; font-weight: 600; letter-spacing: 0.14em; text-transform: uppercase }
.ground { fill: currentColor; opacity: 0; transition: opacity 0.2s }
.wedge:hover .ground { opacity: 0.06 }
.wedge.wanted .ground { opacity: 0.13 }
.rim { fill: none; stroke: currentColor; stroke-width: 1.5; opacity: 0.55 }
.wanted .rim { stroke-width: 4; opacity: 1 }
.heart { fill: #3d241a; stroke: #ffffff1f }

.scenery { pointer-events: none; fill: none }
.thread { stroke: #ffc9a0; stroke-width: 0.7; opacity: 0.14 }
circle.year { stroke: #ffffff2b; stroke-dasharray: 1 5 }
text.year { fill: #ad9b8e; font-size: 11px }
.tie { stroke: var(--warmth); opacity: 0.75 }

.leg path { stroke: var(--warmth); filter: drop-shadow(0 0 6px var(--warmth)) }
.leg circle { fill: var(--night); stroke: var(--warmth) }
.leg text { fill: var(--warmth); font-size: 11.5px; font-weight: 700 }

.dot { cursor: pointer; opacity: 0.8 }
.dot.lit, .dot:hover { opacity: 1 }
.reach { fill: transparent }
.disc { fill: oklch(0.4 0.06 var(--hue)); transition: fill 0.2s }
.initials { fill: oklch(0.92 0.04 var(--hue)); font-size: 11px; font-weight: 600 }
.arc { fill: none; stroke: oklch(0.68 0.1 var(--hue)); stroke-width: 1.8; rotate: -90deg }
.arc.spent { opacity: 0.18 }
.slash { stroke: #94847a; stroke-width: 1.2 }
.resting .disc { fill: #2a211e; stroke: #5f524b }
.resting .initials { fill: #94847a }
.lit .reach { fill: var(--night) }
.lit .arc { stroke: oklch(0.88 0.09 var(--hue)); stroke-width: 2.8 }
.lit .disc, .dot:hover .disc { fill: oklch(0.88 0.09 var(--hue)) }
.lit .initials, .dot:hover .initials { fill: var(--night) }
.label { font: 600 18px var(--font-heading); fill: #fff; stroke: var(--night); stroke-width: 5; stroke-linejoin: round; paint-order: stroke; pointer-events: none }

@media (min-width: 62.01rem) {
  .map { position: sticky; top: 4.25rem }
}

/* A phone shows the map at under half its size, with the zoom buttons below the rim. */
@media (max-width: 40rem) {
  svg { padding-bottom: 2.25rem }
  .label { font-size: 28px }
  .wedge text { font-size: 19px }
}

@media (prefers-reduced-motion: no-preference) {
  .leg path { stroke-dasharray: 1; animation: trace 180ms linear backwards; animation-delay: inherit }
  .leg g { animation: appear 300ms backwards; animation-delay: inherit }
}

@keyframes trace { from { stroke-dashoffset: 1 } }
@keyframes appear { from { opacity: 0 } }
