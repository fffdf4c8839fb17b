<svg xmlns="http://www.w3.org/2000/svg" viewBox="0 0 32 32">
  <rect width="32" height="32" rx="7" fill="#2c6e3c"/>
  <path d="M4 21 C12 31 31 25 26 6 L23 5 C22 16 14 20 4 19 Z" fill="#ffdf3d"/>
</svg>
