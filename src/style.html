<style>
text { font-family: Helvetica, Arial, "Liberation Sans", sans-serif; fill: #27302a }
text.detail { fill: #525c55 }
.paper { fill: #fffefa }
.band { fill: #f3f2e8 }
.line { fill: none; stroke: #6b756d; stroke-width: 1.6; stroke-linejoin: round }
.line.seed { stroke: #b0405c }
.line.pollen { stroke: #2f6c9e }
text.seed { fill: #b0405c }
text.pollen { fill: #2f6c9e }
.arrow { fill: #6b756d }
.lot rect, .repeat rect, .unknown rect { fill: #fff; stroke: #4a554d; stroke-width: 1.3 }
.repeat rect { stroke-dasharray: 5 3 }
.unknown rect { stroke: #2f6c9e; stroke-dasharray: 1 4; stroke-linecap: round; stroke-width: 1.8 }
.chosen rect { fill: #2f6b3f; stroke: #1d4829 }
.chosen text, .chosen text.detail { fill: #fff }
.cross path { stroke: #27302a; stroke-width: 2.4; stroke-linecap: round }
.selfing rect { fill: #dfefd8; stroke: #6b9c5e }
.backcross rect { fill: #fdebc8; stroke: #c9972f }
.tint0 rect { fill: #fadfe0 }
.tint1 rect { fill: #dae8f8 }
.tint2 rect { fill: #e9def6 }
.tint3 rect { fill: #d3f0ee }
.tint4 rect { fill: #faf5b8 }
.tint5 rect { fill: #e6d9cb }
</style>
