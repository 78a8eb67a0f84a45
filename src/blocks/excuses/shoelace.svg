  <path class="red" stroke="#f0e4c8" stroke-width="2" d="M-34,-6 V-44 Q-20,-38 -8,-46 Q0,-28 24,-24 Q40,-20 38,-6Z"></path>
  <path class="paper" d="M-36,-7 H40 v6 H-12 l-3,-3 v5 H-36Z"></path>
  <path fill="none" stroke="#f0e4c8" stroke-width="2.4" stroke-linecap="round" d="M-10,-34 l8,-5 M-4,-28 l7,-6 M4,-23 l6,-6 M-5,-43 C-44,-70 -16,-92 -5,-43 C4,-104 48,-70 -5,-43 C14,-52 30,-28 38,-46 M-5,-43 C-14,-70 8,-84 -4,-98 C-12,-106 -20,-94 -8,-92 C2,-92 4,-104 2,-112"></path>
