<style>
  svg { color: #201a16 }
  text { font-family: "Iowan Old Style", "Palatino Linotype", Georgia, "Liberation Serif", serif; fill: currentColor }
  .ink { fill: #201a16 }
  .paper { fill: #f0e4c8 }
  .red { fill: #c4482c }
  .ochre { fill: #dfa63e }
  .plum { fill: #643552 }
  .carved { stroke: #201a16; stroke-width: 3; stroke-linejoin: round }
  .line { fill: none; stroke: #201a16; stroke-linecap: round; stroke-linejoin: round }
  .vein { fill: none; stroke: #f0e4c8; stroke-width: 1.3; stroke-linecap: round }
  .title { font-size: 46px; font-weight: bold; letter-spacing: 4px }
  .remark { font-size: 20px; font-style: italic }
  .word { font-size: 19px; text-anchor: middle }
  .ruler { fill: none; stroke: #f0e4c8; stroke-width: 2 }
  .delay { font-size: 17px; font-style: italic; text-anchor: middle; fill: #f0e4c8 }
  .heading { font-size: 15px; font-weight: bold; letter-spacing: 1px; text-transform: uppercase }
  .mark { font-size: 34px; font-weight: bold; text-anchor: middle; fill: #f0e4c8 }
</style>
