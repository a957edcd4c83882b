<style>
text.generation { fill: #6a2c91 }
.chosen text.generation { fill: #ffe27a }
.panel { fill: #fff; stroke: #4a554d; stroke-width: 1.3 }
.track { fill: #ecebe0 }
.bar { fill: #2f6b3f }
.bar.pollen { fill: #2f6c9e }
</style>
