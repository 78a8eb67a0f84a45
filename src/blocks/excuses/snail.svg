  <path class="paper" d="M-42,0 Q-30,-10 -16,-10 H16 Q18,-34 28,-34 Q38,-34 36,-20 Q36,0 22,0Z"></path>
  <path fill="none" stroke="#f0e4c8" stroke-width="2" stroke-linecap="round" d="M26,-32 l-4,-16 h-1 M31,-32 l7,-15 h1"></path>
  <circle class="ochre carved" cx="-6" cy="-31" r="24"></circle>
  <path class="line" stroke-width="2.5" d="M-6,-31 a3,3 0 0 1 6,0 a7,7 0 0 1 -14,0 a11,11 0 0 1 22,0 a15,15 0 0 1 -30,0 a19,19 0 0 1 38,0 M28,-25 q2,2 5,0"></path>
