.soil { fill: #d3b27d; stroke: var(--farmer); stroke-width: 2.5; transition: fill 0.8s }
.soil.wet { fill: #86633c }
.mound { fill: #5b3a1c; opacity: 0.3 }
.plant { fill: #a5dc5c; scale: 0; transition: scale 0.5s }
.plant.grown { scale: 1; transition-timing-function: cubic-bezier(0.3, 1.8, 0.6, 1) }
.plate { fill: var(--farmer) }
text { fill: white; font-size: 12px; font-weight: 600; text-anchor: middle }

.ditch { fill: none; stroke: #c9b081; stroke-width: 6; transition: stroke 0.4s }
.ditch.open { stroke: #5fb8d6 }
.leaf { fill: var(--farmer); stroke: #fffaf0; stroke-width: 1; transition: translate 0.3s }
.leaf.open { translate: 0 -13px }
