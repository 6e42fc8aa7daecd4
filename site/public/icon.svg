<svg xmlns="http://www.w3.org/2000/svg" viewBox="0 0 32 32">
  <rect width="32" height="32" rx="6" fill="#4a4078"/>
  <path d="M6 5h8v9H6zM18 5h8v9h-8zM18 18h8v9h-8z" fill="#ffd580"/>
  <path d="M6 18h8v9H6z" fill="#0b0d1f"/>
</svg>
