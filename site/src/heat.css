.heat { display: inline-flex; align-items: center; gap: 0.3rem }
svg { width: 2.4rem; height: 1.15rem }
.pod { fill: var(--border) }
.stalk { fill: none; stroke: var(--border); stroke-width: 1.6; stroke-linecap: round }
.lit .pod { fill: light-dark(#c8321e, #f0654f) }
.lit .stalk { stroke: light-dark(#477a3a, #7fb56f) }
