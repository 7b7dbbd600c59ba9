<svg xmlns="http://www.w3.org/2000/svg" viewBox="0 0 32 32">
  <rect width="32" height="32" rx="7" fill="#151a42"/>
  <circle cx="16" cy="16" r="10" fill="#ffcf7d"/>
  <circle cx="21" cy="12" r="9" fill="#151a42"/>
</svg>
