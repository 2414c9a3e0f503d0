<svg xmlns="http://www.w3.org/2000/svg" viewBox="0 0 32 32">
  <path fill="#d9c9b0" d="M 8 15 h 16 v 16 h -16 Z"/>
  <path fill="#e0556b" d="M 3 16 Q 12 11 16 1 Q 20 11 29 16 Q 16 20 3 16 Z"/>
  <path fill="#3a2b33" d="M 12.5 31 v -6 a 3.5 3.5 0 0 1 7 0 v 6 Z"/>
</svg>
