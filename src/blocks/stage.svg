<g id="spotlight" filter="url(#cut)">
  <path class="ochre" d="M-7,-160 L-42,0 L-36,0Z M-5,-160 L-31,0 L-24,0Z M-3,-160 L-19,0 L-12,0Z M-1,-160 L-7,0 L-1,0Z M1,-160 L3,0 L9,0Z M3,-160 L14,0 L21,0Z M5,-160 L25,0 L31,0Z M7,-160 L36,0 L42,0Z"></path>
  <path class="paper" opacity="0.3" d="M-9,-160 L-42,0 H42 L9,-160Z"></path>
  <path class="paper" d="M-7,-178 h14 l6,20 h-26Z M-1.5,-190 h3 v13 h-3Z"></path>
  <ellipse class="paper" rx="42" ry="12"></ellipse>
  <path class="line" stroke-width="2.5" d="M-9,-3 L9,3 M-9,3 L9,-3"></path>
</g>
<g id="broccoli" filter="url(#cut)">
  <path fill="none" stroke="#a9cc72" stroke-width="5" stroke-linecap="round" stroke-linejoin="round" d="M-7,-22 V-1 h-7 M7,-22 V-1 h7"></path>
  <path class="carved" fill="#a9cc72" d="M-16,-18 Q-11,-54 -28,-86 H28 Q11,-54 16,-18 Q0,-12 -16,-18Z"></path>
  <path class="ink" d="M-13,-88 L-8,-72 L-5,-88Z M13,-88 L8,-72 L5,-88Z"></path>
  <path class="carved" fill="#3f9142" d="M-27,-80 C-45,-78 -48,-102 -35,-106 C-40,-124 -22,-132 -14,-125 C-10,-141 12,-141 15,-125 C26,-133 41,-121 35,-106 C48,-100 44,-78 27,-80 C22,-74 12,-77 9,-83 C4,-78 -4,-78 -9,-83 C-12,-77 -22,-74 -27,-80Z"></path>
  <path class="line" stroke-width="2" d="M-35,-106 q10,-4 14,5 q9,-8 17,-1 M-14,-125 q7,4 5,12 M15,-125 q-7,5 -3,12 M35,-106 q-10,-4 -14,5 q-7,-7 -14,-3 M-9,-83 q-5,-6 -1,-11 M9,-83 q5,-6 1,-11"></path>
  <path fill="none" stroke="#cfe39b" stroke-width="1.8" stroke-linecap="round" d="M-35,-93 q2,-4 6,-3 M-26,-87 q2,-4 6,-3 M-29,-115 q2,-4 6,-4 M-19,-109 q1,-4 5,-4 M-5,-127 q3,-4 7,-2 M-2,-114 q3,-4 7,-1 M20,-118 q4,-3 7,1 M-3,-92 q3,-4 6,0 M17,-91 q4,-3 7,0 M29,-96 q4,-1 6,3"></path>
  <circle class="ink" cx="-6" cy="-62" r="2.2"></circle><circle class="ink" cx="6" cy="-62" r="2.2"></circle>
  <ellipse class="ink" cy="-50" rx="2.8" ry="4"></ellipse>
  <path class="line" stroke-width="2" d="M-14,-43 Q-11,-30 2,-31 M14,-43 Q11,-30 -2,-28"></path>
</g>
