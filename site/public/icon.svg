<svg xmlns="http://www.w3.org/2000/svg" viewBox="0 0 32 32" stroke="#2b2823" stroke-width="1.5">
  <path d="M3 3h17v8H3z" fill="#e9b79a"/>
  <path d="M3 11h26v10H3z" fill="#a9cbdc"/>
  <path d="M3 21h21v8H3z" fill="#ead68f"/>
</svg>
