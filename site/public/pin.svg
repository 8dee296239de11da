<svg xmlns="http://www.w3.org/2000/svg" viewBox="0 0 16 16">
  <circle cx="8" cy="8" r="8" fill="#191713"/>
  <path d="M6 3.5h4v3.5l1.5 2.5h-7l1.5-2.5zM8 9.5v3.5" fill="#fff" stroke="#fff" stroke-linejoin="round" transform="rotate(35 8 8)"/>
</svg>
