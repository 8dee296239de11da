<svg xmlns="http://www.w3.org/2000/svg" viewBox="0 0 32 32">
  <rect width="32" height="32" rx="7" fill="#14665a"/>
  <path d="M5 11h6v10H5zM13 11h6v10h-6z" fill="#fff"/>
  <path d="M21 11h6v10h-6z" fill="#fff" opacity=".35"/>
</svg>
