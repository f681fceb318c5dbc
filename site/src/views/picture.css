.picture { display: block; max-width: 100%; height: auto; overflow: visible }
.picture:focus:not(:focus-visible) { outline: none }

line, polyline { stroke: var(--ink); stroke-width: 1.3; stroke-linecap: round }
.to-gap { stroke-dasharray: 1 3.5 }
line.to-gap { opacity: 0.4 }
.to-divider { display: none }

/* One parent's bent edges overlap, so they're paled by their color and not by their opacity. */
polyline { fill: none; stroke: color-mix(in srgb, var(--ink) 70%, var(--card)); stroke-linejoin: round }

.body { fill: var(--clause); stroke-width: 1.3; rx: 9px }
text { fill: var(--paper); font: 600 11px var(--font-code); text-anchor: middle; dominant-baseline: central }

.is-bud .body { fill: var(--paper); stroke: var(--clause); stroke-width: 1.6; rx: 1.5px }
.is-bud text { fill: var(--clause) }
.is-gap .body { fill: transparent }
.is-divider .body { rx: 1px }

.is-letter .body, .is-empty .body { fill: transparent; rx: 2px }
.is-letter text { fill: var(--clause); font-size: 16px }
.is-empty text { fill: var(--muted-foreground); font: italic 17px var(--font-heading) }

.is-step .body { fill: color-mix(in oklab, var(--clause) 12%, var(--card)); stroke: var(--clause); stroke-width: 1; rx: 5px }
.is-step text { fill: var(--clause); font-weight: 500 }

.is-tile .body { fill: var(--paint); stroke: light-dark(#3a3226, #0c0c0e); rx: 3px }
.is-tile circle { fill: #3a322666 }
.paint-black ~ circle { fill: #fff8 }

.is-slope path { fill: none; stroke: var(--clause); stroke-width: 2.5; stroke-linecap: round }
.is-slope .body, .mark.is-slope .halo { fill: transparent; stroke-width: 0; rx: 0 }
line.ground { stroke-dasharray: 2 3; stroke-width: 1; opacity: 0.4 }

.mark { cursor: pointer }
.halo { fill: var(--card); stroke: transparent; stroke-width: 7; rx: 9px }
.is-letter .halo, .is-empty .halo { fill: transparent; stroke-width: 0; rx: 0 }
.is-gap .halo { fill: transparent }
.is-tile .halo { stroke-width: 0; rx: 3px }
.picture .mark:hover .halo, .picture .mark.lit .halo { fill: var(--highlighter); stroke: var(--highlighter) }
.is-tile.lit .halo { stroke-width: 7 }
.is-tile:hover .body { filter: brightness(1.08) }
.clicked:not(.is-letter, .is-empty, .is-slope) .body { stroke: var(--ink); stroke-width: 2 }
.clicked.is-letter text { text-decoration: underline }
.has-pick line { opacity: 0.35 }
.has-pick polyline { stroke: color-mix(in srgb, var(--ink) 35%, var(--card)) }
.has-pick .mark:not(.lit) > :not(.halo) { opacity: 0.35 }

/* A tile that has no color of its own is tinted by the clause that laid it. */
.paint-wood { --paint: color-mix(in oklab, var(--clause) 38%, #fff) }
.paint-red { --paint: #e5564a }
.paint-orange { --paint: #f59638 }
.paint-yellow { --paint: #fad937 }
.paint-green { --paint: #4aad62 }
.paint-blue { --paint: #4b8ce8 }
.paint-purple { --paint: #a56ddb }
.paint-white { --paint: #fff }
.paint-black { --paint: #45454d }
