<svg xmlns="http://www.w3.org/2000/svg" viewBox="0 0 32 32">
  <path d="M7 9l3-3 3 3 3-3 3 3 3-3 3 3v14l-3 3-3-3-3 3-3-3-3 3-3-3z" fill="#e3b553"/>
  <path d="M10 7v18M16 7v18M22 7v18" stroke="#20150f" stroke-width="1.5"/>
  <rect y="4" width="7" height="24" rx="2" fill="#c8392f"/>
  <rect x="25" y="4" width="7" height="24" rx="2" fill="#c8392f"/>
</svg>
