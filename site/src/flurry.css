.notes { opacity: 0; animation: drift 1.6s linear; pointer-events: none }
circle { fill: #ffd36b; stroke: #8a3a2a }
ellipse { fill: #fff; stroke: #52436b }
path { stroke: #fff; stroke-width: 2 }

@keyframes drift {
  0%, 35% { opacity: 1 }
  100% { translate: 70px -190px }
}

@media (prefers-reduced-motion: reduce) {
  .notes { animation: none }
}
