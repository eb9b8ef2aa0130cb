<svg xmlns="http://www.w3.org/2000/svg" viewBox="0 0 32 32">
  <path d="M16 1C9 1 4 12 4 19a12 12 0 0 0 24 0C28 12 23 1 16 1Z" fill="#f3f0e6" stroke="#1d2728"/>
  <path d="m5 16 6 4 4-6 5 7 7-5" fill="none" stroke="#e2571c" stroke-width="3"/>
</svg>
