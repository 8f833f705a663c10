svg { display: block; width: 100%; user-select: none }
path { fill: none; stroke-linecap: round }
text { fill: #4a3820; font-size: 11.5px; text-anchor: middle }

.post { stroke: #7a6238; stroke-width: 2 }
.bank { stroke: #a48c64; transition: stroke 0.15s }
.bank.traced { stroke: #3d2c14 }
.bank.over { stroke: var(--spill) }
.bed { stroke: #dccba6 }
.stream { stroke: #5fb8d6; transition: opacity 0.4s, stroke-width 0.4s }
.stream.dry { opacity: 0 }

.sign rect { fill: #fffaf0; stroke: #7a6238 }
.sign tspan, .dial text { font-weight: 800 }
.sign.over rect { fill: var(--spill); stroke: white }
.dial circle { fill: var(--brass); stroke: #8a6410; stroke-width: 1.5 }
.dial.met circle { fill: var(--met); stroke: white }
.sign.over text, .dial.met text { fill: white }
