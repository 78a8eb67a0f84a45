<style>
  .paper { fill: #ffffff }
  .ruler_label { fill: #ffffff }
</style>
