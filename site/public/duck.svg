<svg xmlns="http://www.w3.org/2000/svg" viewBox="0 -3 28 28">
  <ellipse fill="#f07c22" cx="23.5" cy="7.5" rx="4" ry="1.8"/>
  <path fill="#f9b916" d="M1 8q4 4 11 3a6 6 0 1 1 8 0c6 5 1 10-8 10S1 15 1 8z"/>
  <circle fill="#173753" cx="18" cy="5.5" r="1"/>
</svg>
