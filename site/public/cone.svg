<svg xmlns="http://www.w3.org/2000/svg" viewBox="-9 -10.5 18 18">
  <path d="M-7 6v-2.5h2.2L-1.3-9h2.6L4.8 3.5H7V6z" fill="#ff6a13" stroke="#35180a" stroke-linejoin="round"/>
  <path d="M-2.3-4h4.6l1 3.6h-6.6z" fill="#fff"/>
</svg>
