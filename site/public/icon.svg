<svg xmlns="http://www.w3.org/2000/svg" viewBox="-22 -21 44 44">
  <rect x="-22" y="-21" width="44" height="44" rx="9" fill="#0c272b"/>
  <path d="M-17-4-10-13H10L17-4 0 16Z" fill="#9fdcf7"/>
  <path d="M-6.5-4 0-13 6.5-4 0 16Z" fill="#fff"/>
</svg>
