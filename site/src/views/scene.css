.scene {
  display: block;
  width: 100%;
  height: 100%;
  background: linear-gradient(#060916, #111a3a 70%, #26264d);
}

text {
  fill: #dfe6f7;
  paint-order: stroke;
  stroke: #0c1226;
  stroke-width: 3.5px;
  stroke-linejoin: round;
}

.stars { fill: #cdd8ff; opacity: 0.75 }
.dome { fill: #141c38; fill-opacity: 0.72; stroke: #28335a; stroke-width: 3 }
.rib { fill: none; stroke: #202a4d; stroke-width: 1.5 }
.floor { fill: #0c1226; stroke: #39456e }
.gantry { fill: none; stroke: #3a4670; stroke-width: 6; stroke-linejoin: round }

.hoist { fill: none; stroke: var(--hoist); stroke-width: 2; stroke-linecap: round }
.hoist rect { fill: var(--hoist); stroke: none }

.starlight { fill: #b9c9ff; opacity: 0.045 }
.truss { fill: none; stroke: #aab6d3; stroke-width: 3.5; stroke-linejoin: round }
.barrel { fill: #65749e; stroke: #aab6d3; stroke-width: 1.5 }
.ring { fill: #dbe3f5 }
.pier { fill: #232d50; stroke: #46537f; stroke-width: 1.5 }
.wheel { fill: #2c375e; stroke: #6c7bab; stroke-width: 2 }
.teeth { fill: none; stroke: #aab6d3; stroke-width: 4; stroke-dasharray: 3.22 }

.rail { stroke: var(--weights); stroke-width: 3; stroke-linecap: round; opacity: 0.7 }
.mass-center { fill: #fff }
.instrument, .weight { stroke: #0c1226; stroke-opacity: 0.55; stroke-width: 2 }
.paint-0 { fill: #a5d68a }
.paint-1 { fill: #f0a8cf }
.paint-2 { fill: #8fd3f4 }
.weight { fill: var(--weights) }
.weight-outline rect { fill: #eda06b22; stroke: var(--weights); stroke-dasharray: 3 2 }
.weight-outline text { fill: var(--weights) }

.swing { --swing: -22deg; transform: rotate(var(--swing)); animation: swing 1.5s ease-in infinite }
.swing.nose-down { --swing: 22deg }
.swing :is(.truss, .barrel, .ring) { fill: #ff636922; stroke: var(--alarm); stroke-width: 1.5 }
.swing .starlight { display: none }

@keyframes swing {
  0% { transform: rotate(0deg) }
  75% { transform: rotate(var(--swing)); opacity: 1 }
  100% { opacity: 0 }
}

@media (prefers-reduced-motion: reduce) {
  .swing { animation: none }
}
