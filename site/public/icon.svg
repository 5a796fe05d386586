<svg xmlns="http://www.w3.org/2000/svg" viewBox="0 0 32 32">
  <path d="M0 16V6a6 6 0 0 1 6-6h20a6 6 0 0 1 6 6v10z" fill="#f4d9ab"/>
  <path d="M0 16v10a6 6 0 0 0 6 6h20a6 6 0 0 0 6-6V16z" fill="#1b3a5c"/>
  <circle cx="16" cy="8" r="5.5" fill="#e3342f"/>
  <circle cx="16" cy="24" r="5.5" fill="#e3342f"/>
</svg>
