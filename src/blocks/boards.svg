<pattern id="boards" width="352" height="44" patternUnits="userSpaceOnUse">
  <path class="paper" opacity="0.55" d="M0,4 q110,-4 220,0Z M150,15 q100,-5 200,0Z M20,27 q90,-5 180,0Z M190,39 q80,-6 160,0Z M0,40 q60,-4 120,0Z"></path>
</pattern>
