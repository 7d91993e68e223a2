.threads { position: absolute; top: 0; left: 0; }
.line { fill: none; stroke: currentColor; stroke-width: 1.5; }
.head { fill: currentColor; }
.linked { color: var(--linked); }
.rewritten { color: light-dark(#c48a10, #f0c566); }
.flagged { color: var(--flagged); }
.flagged .line { stroke-width: 2; stroke-dasharray: 4 3; }
