<svg xmlns="http://www.w3.org/2000/svg" viewBox="0 0 32 32">
  <rect width="32" height="32" rx="7" fill="#24706c"/>
  <rect x="5" y="5" width="22" height="22" rx="4" fill="#f4b942"/>
  <path d="M11 22V11l5 7 5-7v11" fill="none" stroke="#2f2420" stroke-width="3" stroke-linejoin="round"/>
</svg>
