<style>
text.generation { fill: #6a2c91 }
.chosen text.generation { fill: #ffe27a }
</style>
