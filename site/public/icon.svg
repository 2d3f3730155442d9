<svg xmlns="http://www.w3.org/2000/svg" viewBox="0 0 32 32">
  <path d="M8 3h16q7 0 7 7v7q0 7-7 7H15l-7 7v-7q-7 0-7-7v-7q0-7 7-7Z" fill="#f6c35c"/>
  <path d="M9 14h0M16 14h0M23 14h0" stroke="#2b1d33" stroke-width="4.5" stroke-linecap="round"/>
</svg>
