.timeline { display: block; width: 100% }

text { fill: var(--night-text); font-size: 14px; font-weight: 600; dominant-baseline: central }
.day { fill: var(--night-muted); font-weight: 400; text-anchor: middle }

rect { fill: #414b8c }
circle { fill: var(--heat); stroke: #fff; stroke-width: 2 }

path { fill: none }
.midnight { stroke: #ffffff24 }
.hop { stroke: var(--news); stroke-width: 2.5 }
.knowing { stroke: var(--news); stroke-width: 1.5; opacity: 0.7 }
.group-row text { fill: var(--news); font-style: italic }
.group-row path { stroke: var(--night-line); stroke-dasharray: 2 5 }
.group-row rect { fill: var(--night); stroke: var(--night-muted) }
.now { stroke: var(--night-text) }

p { margin: 0.5rem 1rem; color: var(--night-muted); font-size: 0.8rem }
