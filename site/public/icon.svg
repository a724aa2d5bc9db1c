<svg xmlns="http://www.w3.org/2000/svg" viewBox="0 0 32 32">
  <circle cx="16" cy="16" r="15.5" fill="#2c3e4e"/>
  <circle cx="16" cy="16" r="11.5" fill="none" stroke="#e9c47c" stroke-width="1.6"/>
  <path d="M10 21v-4h1a5 6 0 0 1 4-6V8h2v3a5 6 0 0 1 4 6h1v4z" fill="#fffdf5"/>
</svg>
