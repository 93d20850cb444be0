<svg xmlns="http://www.w3.org/2000/svg" viewBox="0 0 32 32">
  <rect width="32" height="32" rx="7" fill="#f0d9ae"/>
  <path d="M16 6 27 25H5Z" fill="none" stroke="#ee4f3c" stroke-width="3" stroke-linejoin="round"/>
  <circle cx="16" cy="18.5" r="3.5" fill="#2470e0"/>
</svg>
