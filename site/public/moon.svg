<svg xmlns="http://www.w3.org/2000/svg" viewBox="-32 -32 64 64">
  <circle r="32" fill="#1c2347"/>
  <circle r="24" fill="#fdf0c4"/>
  <path d="M-14-3q4 5 9 0M5-3q4 5 9 0M-5 9q5 4 10 0" fill="none" stroke="#8a6a30" stroke-width="2.5" stroke-linecap="round"/>
</svg>
