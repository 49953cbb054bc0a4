<style>
svg { font: 13px Helvetica, Arial, sans-serif; fill: #e8ecf5 }
.page { fill: #0e1119 }
.plot { fill: #161b27 }
.grid { stroke: #252c3d }
.title { font-size: 24px; font-weight: bold }
.heading { font-size: 16px; font-weight: bold }
.name { font-weight: bold }
.note, .tick { fill: #98a2b8 }
.tick { font-size: 11px; text-anchor: middle }
.label { text-anchor: middle }
polyline { fill: none; stroke-linejoin: round }
.guess { stroke-dasharray: 2 4 }
.dye { stroke-width: 1.8 }
.edge { fill: none; stroke-width: 2; stroke-linejoin: round; pointer-events: none }
.laser { stroke-width: 3 }
.filter polygon { fill: #c9d1e3; opacity: 0.1 }
.filter polyline { stroke: #8590a8 }
.cell text { text-anchor: middle }
.quiet-cell rect { fill: #161b27 }
.quiet-cell text { fill: #98a2b8 }
.own-cell rect { fill: #1d4d3b }
.leak-cell rect { fill: #b3263a }
.leak-cell text { font-weight: bold }
.harmless-cell rect { fill: #2a1c27; stroke: #b3263a }
.left-out { fill: #ff9aa5 }
.warning { fill: #f2cc72 }
</style>
