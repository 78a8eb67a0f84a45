<style>
  .paper { fill: #ffffff }
  .ruler_label, .sign { fill: #ffffff }
  .tie { fill: currentColor; stroke: currentColor }
</style>
