<style>
  .paper { fill: #ffffff }
</style>
