<svg xmlns="http://www.w3.org/2000/svg" viewBox="0 0 32 32">
  <g fill="#dd4f9e">
    <circle cx="16" cy="8" r="7"/><circle cx="24.5" cy="14" r="7"/><circle cx="21" cy="24" r="7"/>
    <circle cx="11" cy="24" r="7"/><circle cx="7.5" cy="14" r="7"/>
  </g>
  <circle cx="16" cy="17" r="4.5" fill="#ffd632"/>
</svg>
