.chart { display: block; width: 100%; height: clamp(76px, 12dvh, 130px); background: #0a0f20; cursor: ew-resize }
.chart * { vector-effect: non-scaling-stroke }
polygon { fill: var(--tone); opacity: 0.25 }
polyline { fill: none; stroke: var(--tone); stroke-width: 2 }
polyline.entered { stroke: #fff; stroke-width: 1 }
.limit { stroke: #fff; stroke-dasharray: 4 3; opacity: 0.75 }
.overload { fill: var(--alarm); stroke: var(--alarm); opacity: 0.3 }

.legend { flex-direction: column; align-items: start; justify-content: center; line-height: 1.35 }
.legend b { color: var(--foreground); font-weight: 500; white-space: nowrap }
.key::before { content: ""; display: inline-block; width: 18px; margin-right: 5px; border-top: 1px dashed #fff; vertical-align: middle }
.legend:has(.worst) { line-height: 1.2; white-space: nowrap }
.key.worst::before { height: 8px; border-top: 2px solid var(--pin); background: #c89cff40 }
.key.entered::before { border-top: 1px solid #fff }
