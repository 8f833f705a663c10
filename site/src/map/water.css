.parcel circle { fill: var(--farmer); stroke: white; stroke-width: 2 }
.parcel text { fill: white; font-size: 12px; font-weight: 700; text-anchor: middle }

.spill path { fill: #5fb8d6aa; animation: spread 0.5s ease-out }
.spill circle { fill: none; stroke: var(--spill); stroke-width: 3; animation: alarm 1.3s ease-out infinite }

@keyframes spread { from { scale: 0.2 } }
@keyframes alarm { from { scale: 0.6 } to { scale: 1.3; opacity: 0 } }

@media (prefers-reduced-motion: reduce) {
  .spill path, .spill circle { animation: none }
}
