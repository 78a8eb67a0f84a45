  <path class="vein" d="M4,-56 L32,0 H0"></path>
  <path class="paper" d="M-8,0 Q-4,-40 -18,-78 H18 Q4,-40 8,0Z M-20,-4 h40 v5 h-40Z"></path>
  <path class="ochre carved" d="M-24,-68 C-44,-68 -46,-94 -32,-99 C-36,-120 -16,-126 -10,-120 C-4,-136 18,-132 18,-118 C34,-122 40,-106 33,-97 C46,-88 40,-68 24,-68Z"></path>
