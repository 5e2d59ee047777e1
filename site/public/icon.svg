<svg xmlns="http://www.w3.org/2000/svg" viewBox="0 0 32 32">
  <rect width="32" height="32" rx="7" fill="#23262b"/>
  <path d="M14 5h4l6 19h3v3H5v-3h3z" fill="#f4701b"/>
  <path d="M11.5 13h9l1.6 5H9.9z" fill="#fff"/>
</svg>
