<style>
  @page { size: A4 landscape; margin: 0 }
  .paper { fill: #ffffff }
  .ruler_label, .sign { fill: #ffffff }
  .tie { fill: currentColor; stroke: currentColor }
  .shade { fill: #808080; opacity: 0.28 }
  .carry-on { fill: #c4482c; stroke: #c4482c; stroke-width: 5; stroke-linejoin: round }
</style>
