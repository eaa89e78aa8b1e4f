text { font-family: var(--font-heading); text-anchor: middle }

.face { position: absolute; width: 100%; height: 100%; color: #a9d4ea; opacity: 0.11; transition: color 1.2s, opacity 1.2s }
.face.lit { color: var(--oil); opacity: 0.45 }
.face circle { fill: none; stroke: currentColor; stroke-width: 0.4 }
.face .minutes { stroke-width: 5; stroke-dasharray: 0.06 0.94; stroke-dashoffset: 0.03 }
.face text { fill: currentColor; font-size: 15px }

.bar { stroke: #0c171e; stroke-width: 30; stroke-linecap: round }

.squeak { opacity: 0; transition: opacity 0.35s }
.squeak.heard { opacity: 1 }
.squeak path { stroke: var(--rust); stroke-linecap: round }
.squeak text { fill: var(--rust); font-style: italic }
