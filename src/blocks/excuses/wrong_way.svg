  <path class="paper" d="M-3,-104 h7 V0 h-7Z M-14,-4 h29 v5 h-29Z"></path>
  <path class="red" stroke="#f0e4c8" stroke-width="2" d="M-42,-80 l14,-14 H40 v28 H-28Z"></path>
