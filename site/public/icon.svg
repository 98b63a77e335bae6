<svg xmlns="http://www.w3.org/2000/svg" viewBox="0 0 32 32">
  <ellipse cx="16" cy="25" rx="15" ry="6" fill="#7a4f28"/>
  <path d="M4 25Q7 23 7 15a9 10 0 0 1 18 0q0 8 3 10q-12 5-24 0" fill="#e5a45c"/>
  <g fill="#241519"><circle cx="12" cy="14" r="1.7"/><circle cx="20" cy="14" r="1.7"/><circle cx="16" cy="20" r="2.5"/></g>
</svg>
