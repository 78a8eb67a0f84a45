<g id="spotlight" filter="url(#cut)">
  <path class="ochre" d="M-7,-160 L-42,0 L-36,0Z M-5,-160 L-31,0 L-24,0Z M-3,-160 L-19,0 L-12,0Z M-1,-160 L-7,0 L-1,0Z M1,-160 L3,0 L9,0Z M3,-160 L14,0 L21,0Z M5,-160 L25,0 L31,0Z M7,-160 L36,0 L42,0Z"></path>
  <path class="paper" opacity="0.3" d="M-9,-160 L-42,0 H42 L9,-160Z"></path>
  <path class="paper" d="M-7,-178 h14 l6,20 h-26Z M-1.5,-190 h3 v13 h-3Z"></path>
  <ellipse class="paper" rx="42" ry="12"></ellipse>
  <path class="line" stroke-width="2.5" d="M-9,-3 L9,3 M-9,3 L9,-3"></path>
</g>
<g id="broccoli" filter="url(#cut)">
  <path fill="none" stroke="#a9cc72" stroke-width="5" stroke-linecap="round" stroke-linejoin="round" d="M-7,-22 V-1 h-7 M7,-22 V-1 h7"></path>
  <path class="carved" fill="#a9cc72" d="M-16,-18 Q-11,-54 -28,-86 H28 Q11,-54 16,-18 Q0,-12 -16,-18Z"></path>
  <path class="ink" d="M-13,-88 L-8,-72 L-5,-88Z M13,-88 L8,-72 L5,-88Z"></path>
  <path class="carved" fill="#3f9142" d="M-27,-80 C-45,-78 -48,-102 -35,-106 C-40,-124 -22,-132 -14,-125 C-10,-141 12,-141 15,-125 C26,-133 41,-121 35,-106 C48,-100 44,-78 27,-80 C22,-74 12,-77 9,-83 C4,-78 -4,-78 -9,-83 C-12,-77 -22,-74 -27,-80Z"></path>
  <path class="line" stroke-width="2" d="M-35,-106 q10,-4 14,5 q9,-8 17,-1 M-14,-125 q7,4 5,12 M15,-125 q-7,5 -3,12 M35,-106 q-10,-4 -14,5 q-7,-7 -14,-3 M-9,-83 q-5,-6 -1,-11 M9,-83 q5,-6 1,-11"></path>
  <path fill="none" stroke="#cfe39b" stroke-width="1.8" stroke-linecap="round" d="M-35,-93 q2,-4 6,-3 M-26,-87 q2,-4 6,-3 M-29,-115 q2,-4 6,-4 M-19,-109 q1,-4 5,-4 M-5,-127 q3,-4 7,-2 M-2,-114 q3,-4 7,-1 M20,-118 q4,-3 7,1 M-3,-92 q3,-4 6,0 M17,-91 q4,-3 7,0 M29,-96 q4,-1 6,3"></path>
  <circle class="ink" cx="-6" cy="-62" r="2.2"></circle><circle class="ink" cx="6" cy="-62" r="2.2"></circle>
  <ellipse class="ink" cy="-50" rx="2.8" ry="4"></ellipse>
  <path class="line" stroke-width="2" d="M-14,-43 Q-11,-30 2,-31 M14,-43 Q11,-30 -2,-28"></path>
</g>
<g id="detained-wrong_way" filter="url(#cut)">
  <path class="paper" d="M-3,-104 h7 V0 h-7Z M-14,-4 h29 v5 h-29Z"></path>
  <path class="red" stroke="#f0e4c8" stroke-width="2" d="M-42,-80 l14,-14 H40 v28 H-28Z"></path>
  <text x="3" y="-75" font-size="12" font-weight="bold" text-anchor="middle" color="#f0e4c8">AUDIENCE</text>
</g>
<g id="detained-grandmother" filter="url(#cut)">
  <path fill="none" stroke="#f0e4c8" stroke-width="3.5" stroke-linecap="round" d="M-12,-14 V-1 h6 M2,-14 V-1 h6 M8,-46 Q26,-50 28,-74 M-18,-44 Q-30,-42 -31,-32"></path>
  <path class="plum" stroke="#f0e4c8" stroke-width="2" d="M-17,-56 H7 L18,-13 H-27Z"></path>
  <path class="red" d="M-40,-30 h17 l2,14 h-21Z M28,-74 l-4,-21 l10,4 l9,-3 l-3,16Z"></path>
  <path class="paper carved" d="M-21,-72 Q-22,-46 -5,-46 Q12,-46 11,-72Z"></path>
  <path class="paper carved" d="M-22,-70 C-36,-72 -34,-90 -24,-91 C-24,-104 -10,-108 -5,-101 C2,-108 16,-102 14,-91 C24,-88 24,-72 12,-70 C6,-70 2,-74 -5,-76 C-12,-74 -16,-70 -22,-70Z"></path>
  <path class="line" stroke-width="1.5" d="M-22,-82 q3,-5 8,-2 M-10,-91 q4,-4 8,0 M3,-83 q5,-3 8,2 M-7,-64 a4,4 0 1 0 0,0.1 h4 a4,4 0 1 1 0,0.1 M-9,-55 q4,4 8,0"></path>
</g>
<g id="detained-door" filter="url(#cut)">
  <path fill="none" stroke="#f0e4c8" stroke-width="5" d="M-26,1 V-128 H16 V1"></path>
  <path class="red" stroke="#f0e4c8" stroke-width="2" d="M16,-126 L40,-138 V10 L16,0Z"></path>
  <path class="line" stroke-width="2" d="M22,-116 l12,-5 v44 l-12,2Z M22,-50 l12,1 v44 l-12,-4Z"></path>
  <circle class="ochre" cx="35" cy="-63" r="3"></circle>
  <path class="vein" d="M-32,-104 l-9,-7 M-33,-96 h-10 M-32,-88 l-9,7"></path>
</g>
<g id="detained-shoelace" filter="url(#cut)">
  <path class="red" stroke="#f0e4c8" stroke-width="2" d="M-34,-6 V-44 Q-20,-38 -8,-46 Q0,-28 24,-24 Q40,-20 38,-6Z"></path>
  <path class="paper" d="M-36,-7 H40 v6 H-12 l-3,-3 v5 H-36Z"></path>
  <path fill="none" stroke="#f0e4c8" stroke-width="2.4" stroke-linecap="round" d="M-10,-34 l8,-5 M-4,-28 l7,-6 M4,-23 l6,-6 M-5,-43 C-44,-70 -16,-92 -5,-43 C4,-104 48,-70 -5,-43 C14,-52 30,-28 38,-46 M-5,-43 C-14,-70 8,-84 -4,-98 C-12,-106 -20,-94 -8,-92 C2,-92 4,-104 2,-112"></path>
</g>
<g id="detained-scenery" filter="url(#cut)">
  <path class="vein" d="M4,-56 L32,0 H0"></path>
  <path class="paper" d="M-8,0 Q-4,-40 -18,-78 H18 Q4,-40 8,0Z M-20,-4 h40 v5 h-40Z"></path>
  <path class="ochre carved" d="M-24,-68 C-44,-68 -46,-94 -32,-99 C-36,-120 -16,-126 -10,-120 C-4,-136 18,-132 18,-118 C34,-122 40,-106 33,-97 C46,-88 40,-68 24,-68Z"></path>
  <text y="-87" font-size="15" font-weight="bold" text-anchor="middle">TREE 2</text>
</g>
<g id="detained-snail" filter="url(#cut)">
  <path class="paper" d="M-42,0 Q-30,-10 -16,-10 H16 Q18,-34 28,-34 Q38,-34 36,-20 Q36,0 22,0Z"></path>
  <path fill="none" stroke="#f0e4c8" stroke-width="2" stroke-linecap="round" d="M26,-32 l-4,-16 h-1 M31,-32 l7,-15 h1"></path>
  <circle class="ochre carved" cx="-6" cy="-31" r="24"></circle>
  <path class="line" stroke-width="2.5" d="M-6,-31 a3,3 0 0 1 6,0 a7,7 0 0 1 -14,0 a11,11 0 0 1 22,0 a15,15 0 0 1 -30,0 a19,19 0 0 1 38,0 M28,-25 q2,2 5,0"></path>
</g>
<pattern id="boards" width="352" height="44" patternUnits="userSpaceOnUse">
  <path class="paper" opacity="0.55" d="M0,4 q110,-4 220,0Z M150,15 q100,-5 200,0Z M20,27 q90,-5 180,0Z M190,39 q80,-6 160,0Z M0,40 q60,-4 120,0Z"></path>
</pattern>
