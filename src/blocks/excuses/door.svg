  <path fill="none" stroke="#f0e4c8" stroke-width="5" d="M-26,1 V-128 H16 V1"></path>
  <path class="red" stroke="#f0e4c8" stroke-width="2" d="M16,-126 L40,-138 V10 L16,0Z"></path>
  <path class="line" stroke-width="2" d="M22,-116 l12,-5 v44 l-12,2Z M22,-50 l12,1 v44 l-12,-4Z"></path>
  <circle class="ochre" cx="35" cy="-63" r="3"></circle>
  <path class="vein" d="M-32,-104 l-9,-7 M-33,-96 h-10 M-32,-88 l-9,7"></path>
