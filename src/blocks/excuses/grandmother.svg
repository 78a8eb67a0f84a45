  <path fill="none" stroke="#f0e4c8" stroke-width="3.5" stroke-linecap="round" d="M-12,-14 V-1 h6 M2,-14 V-1 h6 M8,-46 Q26,-50 28,-74 M-18,-44 Q-30,-42 -31,-32"></path>
  <path class="plum" stroke="#f0e4c8" stroke-width="2" d="M-17,-56 H7 L18,-13 H-27Z"></path>
  <path class="red" d="M-40,-30 h17 l2,14 h-21Z M28,-74 l-4,-21 l10,4 l9,-3 l-3,16Z"></path>
  <path class="paper carved" d="M-21,-72 Q-22,-46 -5,-46 Q12,-46 11,-72Z"></path>
  <path class="paper carved" d="M-22,-70 C-36,-72 -34,-90 -24,-91 C-24,-104 -10,-108 -5,-101 C2,-108 16,-102 14,-91 C24,-88 24,-72 12,-70 C6,-70 2,-74 -5,-76 C-12,-74 -16,-70 -22,-70Z"></path>
  <path class="line" stroke-width="1.5" d="M-22,-82 q3,-5 8,-2 M-10,-91 q4,-4 8,0 M3,-83 q5,-3 8,2 M-7,-64 a4,4 0 1 0 0,0.1 h4 a4,4 0 1 1 0,0.1 M-9,-55 q4,4 8,0"></path>
