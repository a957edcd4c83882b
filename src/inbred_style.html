<style>
.inbreeding rect { fill: #f7cfec; stroke: #a8478c }
</style>
