<svg xmlns="http://www.w3.org/2000/svg" viewBox="0 0 32 32">
  <rect width="32" height="32" rx="7" fill="#c8156b"/>
  <path d="M11 18Q12 7 16 7T21 18Q26 18 29 14Q29 25 16 25T3 14Q6 18 11 18Z" fill="#fbf5ea"/>
</svg>
