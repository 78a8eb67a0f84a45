<filter id="cut" x="-20%" y="-10%" width="140%" height="120%">
  <feTurbulence type="fractalNoise" baseFrequency="0.11" numOctaves="2" seed="4"></feTurbulence>
  <feDisplacementMap in="SourceGraphic" scale="2.6" xChannelSelector="R" yChannelSelector="G"></feDisplacementMap>
</filter>
<path id="legs" class="line" stroke-width="4" d="M-4,-24 L-11,-2 h8 M4,-24 L10,-12 L10,-2 h8"></path>
<path id="arm" class="line" stroke-width="3.5" d="M10,-43 Q22,-34 30,-46"></path>
<g id="face" stroke="currentColor" stroke-width="1.8" fill="none" stroke-linecap="round">
  <path d="M-8,0 q3.5,4 7,0 M5,0 q3.5,4 7,0 M-8,-5 l6,-1.5 M6,-6.5 l6,1.5"></path>
  <ellipse cx="3" cy="11" rx="1.8" ry="3" fill="currentColor"></ellipse>
</g>
<g id="leaf">
  <path class="ink" d="M0,0 C-13,-12 -9,-29 0,-38 C9,-29 13,-12 0,0Z"></path>
  <path class="vein" d="M0,-4 V-31 M0,-11 l-5,-6 M0,-11 l5,-6 M0,-19 l-4,-6 M0,-19 l4,-6"></path>
</g>
<g id="chorus-carrot" filter="url(#cut)">
  <use href="#legs"></use><use href="#arm"></use>
  <path class="line" stroke-width="3" d="M0,-88 Q-2,-108 -8,-122 M-2,-88 Q-10,-104 -24,-112 M2,-88 Q8,-102 9,-118 M-3,-104 l-7,-4 M-5,-113 l5,-7 M-12,-103 l-10,1 M-17,-107 l-1,-9 M7,-102 l8,-6 M9,-110 l-5,-5"></path>
  <path class="red carved" d="M-19,-82 Q0,-96 19,-82 Q18,-48 4,-16 Q0,-9 -4,-16 Q-18,-48 -19,-82Z"></path>
  <path class="ink" d="M-18,-71 l9,1 l-9,3Z M-16,-59 l10,1 l-9,3Z M-13,-48 l14,1 l-13,3Z M-10,-38 l11,1 l-10,3Z M-7,-28 l8,1 l-7,3Z M13,-43 l-8,1 l7,2Z"></path>
  <use href="#face" x="1" y="-72"></use>
</g>
<g id="chorus-turnip" filter="url(#cut)">
  <use href="#legs"></use><use href="#arm"></use>
  <use href="#leaf" transform="translate(-3,-72) rotate(-32)"></use>
  <use href="#leaf" transform="translate(1,-73) rotate(6)"></use>
  <path class="paper carved" d="M0,-76 C32,-76 32,-32 6,-23 L-1,-13 L-5,-23 C-32,-32 -32,-76 0,-76Z"></path>
  <path class="plum carved" d="M0,-76 C12,-76 20,-70 23,-61 Q12,-66 0,-62 Q-12,-58 -24,-57 C-22,-68 -13,-76 0,-76Z"></path>
  <path class="ink" d="M-24,-50 l10,2 l-9,2Z M-22,-43 l11,3 l-9,1Z M-18,-36 l12,4 l-10,0Z M-13,-30 l12,4 l-9,0Z"></path>
  <use href="#face" x="3" y="-50"></use>
</g>
<g id="chorus-onion" filter="url(#cut)">
  <use href="#legs"></use><use href="#arm"></use>
  <path class="ochre carved" d="M-4,-84 L-11,-102 L-2,-94 L1,-106 L4,-84 C8,-70 25,-66 25,-46 C25,-28 12,-21 0,-21 C-12,-21 -25,-28 -25,-46 C-25,-66 -8,-70 -4,-84Z"></path>
  <path class="ink" d="M-3,-80 C-10,-64 -27,-52 -13,-25 C-22,-50 -9,-62 -3,-80Z M-1,-78 C-5,-62 -18,-48 -7,-23 C-14,-48 -3,-62 -1,-78Z M2,-80 Q5,-68 13,-61 Q5,-65 2,-80Z"></path>
  <use href="#face" x="5" y="-50"></use>
  <path class="paper" stroke="#201a16" stroke-width="1" d="M15,-45 q4,7 0,8 q-4,-1 0,-8Z"></path>
</g>
<g id="chorus-leek" filter="url(#cut)">
  <use href="#legs"></use><use href="#arm"></use>
  <path class="ink" d="M-14,-82 Q-16,-106 -31,-118 Q-10,-114 -3,-98 Q-7,-116 -4,-130 Q6,-116 5,-98 Q10,-114 22,-120 Q14,-102 14,-82Z"></path>
  <path class="vein" d="M-8,-86 Q-11,-104 -22,-112 M1,-88 L-1,-118 M8,-86 Q10,-102 16,-112"></path>
  <path class="paper carved" d="M-13,-88 L0,-80 L13,-88 L14,-32 Q14,-21 0,-21 Q-14,-21 -14,-32Z"></path>
  <path class="ink" d="M-10,-80 l2,26 l-2,26 l-1,-26Z M-5,-52 l1,14 l-1,14 l-1,-14Z M1,-46 l1,11 l-1,11 l-1,-11Z"></path>
  <use href="#face" x="-1" y="-68"></use>
</g>
<g id="chorus-beetroot" filter="url(#cut)">
  <use href="#legs"></use><use href="#arm"></use>
  <path class="line" stroke-width="3" d="M-2,-66 L-9,-82 M2,-66 L4,-84 M-12,-26 Q-22,-14 -31,-20"></path>
  <use href="#leaf" transform="translate(-8,-79) rotate(-28)"></use>
  <use href="#leaf" transform="translate(4,-82) rotate(8)"></use>
  <path class="red carved" d="M0,-69 C30,-69 31,-21 0,-21 C-31,-21 -30,-69 0,-69Z"></path>
  <path class="ink" d="M-8,-66 C-25,-56 -24,-30 -4,-24 C-19,-34 -20,-54 -8,-66Z M-8,-58 C-16,-48 -14,-34 -2,-28 C-11,-36 -13,-48 -8,-58Z"></path>
  <use href="#face" x="4" y="-48"></use>
</g>
<g id="chorus-aubergine" filter="url(#cut)">
  <use href="#legs"></use><use href="#arm"></use>
  <path class="plum carved" d="M2,-96 C20,-96 15,-72 20,-54 C26,-30 14,-19 -2,-19 C-22,-19 -28,-38 -19,-56 C-11,-72 -15,-96 2,-96Z"></path>
  <path class="ink" d="M-15,-80 Q-14,-98 -1,-100 Q-1,-110 -9,-113 l5,-4 Q7,-111 6,-99 Q18,-96 19,-80 L10,-87 L3,-79 L-5,-87Z"></path>
  <path class="vein" d="M-14,-54 Q-22,-36 -11,-26 M-10,-48 Q-15,-37 -7,-29 M-5,-42 Q-7,-36 -2,-32"></path>
  <use href="#face" x="1" y="-68" color="#f0e4c8"></use>
</g>
<g id="chorus-potato" filter="url(#cut)">
  <use href="#legs"></use><use href="#arm"></use>
  <path class="ochre carved" d="M2,-84 C20,-84 21,-66 22,-52 C26,-30 14,-19 -2,-20 C-20,-20 -25,-36 -21,-52 C-22,-72 -14,-84 2,-84Z"></path>
  <path class="ink" d="M-21,-62 l8,-3 l-8,6Z M-21,-55 l9,-3 l-9,6Z M-22,-47 l9,-3 l-9,6Z M-21,-39 l8,-3 l-7,6Z M-18,-31 l9,-3 l-7,6Z M-12,-25 l10,-4 l-7,6Z M-15,-82 h32 v-4 h-7 q0,-15 -9,-15 q-10,0 -10,15 h-6Z"></path>
  <path class="line" stroke-width="1.5" d="M-7,-40 q2,3 5,0 M8,-34 q2,3 5,0"></path>
  <use href="#face" x="2" y="-65"></use>
</g>
<path id="clef" class="line" stroke-width="3.4" filter="url(#cut)" d="M2,-6 C-9,-10 -4,-25 6,-23 C21,-20 18,1 1,0 C-17,-1 -19,-21 -5,-33 C6,-43 12,-52 7,-65 C-3,-60 -3,-48 -1,-38 L7,10 C8,22 -8,22 -7,12"></path>
<path id="flat" fill="none" stroke="currentColor" stroke-width="2" d="M-22,-16 V6 C-10,-1 -14,-9 -22,-3"></path>
<path id="natural" fill="none" stroke="currentColor" stroke-width="1.8" d="M-23,-14 V6 L-16,3 M-23,-3 L-16,-6 V14"></path>
<path id="sharp" fill="none" stroke="currentColor" stroke-width="1.8" d="M-22,-10 V12 M-17,-12 V10 M-26,-2 l13,-4 M-26,6 l13,-4"></path>
<pattern id="folds" width="66" height="400" patternUnits="userSpaceOnUse">
  <rect class="red" width="66" height="400"></rect>
  <path class="ink" d="M6,0 Q2,200 1,400 H10 Q7,200 6,0Z M16,60 Q15,230 14,400 H18 Q16,230 16,60Z M40,0 H45 Q42,160 43,330 Q40,160 40,0Z M51,0 H53 L52,210Z"></path>
  <path class="paper" d="M28,40 Q26,200 28,370 Q29,200 28,40Z"></path>
</pattern>
<pattern id="valance" width="66" height="60" patternUnits="userSpaceOnUse">
  <path class="ink" d="M0,0 H66 V22 Q33,62 0,22Z"></path>
  <path fill="none" stroke="#dfa63e" stroke-width="2" d="M0,14 Q33,52 66,14 M8,9 Q33,34 58,9"></path>
</pattern>
<pattern id="fields" width="640" height="130" patternUnits="userSpaceOnUse">
  <path class="ochre" opacity="0.6" d="M0,44 Q160,-30 320,44 Q160,-22 0,44Z M20,54 Q160,-8 300,54 Q160,0 20,54Z M44,64 Q160,14 276,64 Q160,22 44,64Z M72,73 Q160,36 248,73 Q160,43 72,73Z M240,78 Q440,-14 640,62 Q440,-6 240,78Z M270,84 Q440,10 616,72 Q440,18 270,84Z M304,90 Q440,34 590,81 Q440,42 304,90Z M346,94 Q440,58 552,89 Q440,65 346,94Z M0,96 q150,-8 300,0 q-150,-2 -300,0Z M90,108 q200,-8 400,0 q-200,-1 -400,0Z M380,119 q130,-8 260,0 q-130,-1 -260,0Z M0,121 q140,-8 280,0 q-140,-1 -280,0Z"></path>
</pattern>
