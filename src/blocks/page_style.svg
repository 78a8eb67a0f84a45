<style>
  .paper { fill: #ffffff }
  .ruler_label { fill: #ffffff }
  .tie { fill: currentColor; stroke: currentColor }
</style>
