svg { display: block; width: 100%; user-select: none }
.ditch, .bank, .bed { fill: none; stroke-linecap: round }
.ditch { stroke: #c2a878; stroke-width: 6 }
.bank { stroke: #a48c64 }
.bed { stroke: #dccba6 }

.sign rect { fill: #fffaf0; stroke: #a48c64 }
.sign text { fill: #4a3820; font-size: 11.5px; text-anchor: middle }
.sign tspan { font-weight: 800 }
.sign.over rect { fill: #c62f22; stroke: white }
.sign.over text { fill: white }
