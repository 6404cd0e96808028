<svg xmlns="http://www.w3.org/2000/svg" viewBox="0 0 160 160" stroke-linecap="round" stroke-linejoin="round">
  <rect width="160" height="160" fill="#4d4468"/>
  <circle cx="80" cy="76" r="62" fill="#665b86"/>
  <g stroke="#241b22" stroke-width="2.5">
    <path d="M56 112q-18 22-14 50h76q4-28-14-50z" fill="#7fc4d8"/>
    <path d="M80 102l-42 6 10 8-4 10 15-2 5 11 16-8 16 8 5-11 15 2-4-10 10-8z" fill="#f7d84a"/>
    <path d="M54 50q-20-8-20 8-14 8-2 18-2 16 20 12h56q22 4 20-12 12-10-2-18 0-16-20-8z" fill="#ee6a2c"/>
    <ellipse cx="80" cy="77" rx="32" ry="35" fill="#fffdf8"/>
    <path d="M60 49L88 12l14 39q-22-10-42-2z" fill="#7fc4d8"/>
    <circle cx="88" cy="12" r="6" fill="#d63b45"/>
    <circle cx="80" cy="146" r="6" fill="#d63b45"/>
    <path d="M66 54l5 15-5 16-5-16zM94 54l5 15-5 16-5-16z" fill="#5a8fd6" stroke="none"/>
    <circle cx="66" cy="69" r="7" fill="#fff" stroke-width="1.5"/>
    <circle cx="94" cy="69" r="8.5" fill="#fff" stroke-width="1.5"/>
    <path d="M66 69h.1M94 69h.1" stroke-width="3.5"/>
    <path d="M56 86q24 12 48 0-4 21-24 21T56 86z" fill="#d63b45" stroke-width="1.5"/>
    <path d="M63 93q17 6 34 0-17 16-34 0zM72 96v3M80 96v5M88 96v3" fill="#fff" stroke-width="1"/>
    <circle cx="80" cy="81" r="7" fill="#d63b45" stroke-width="1.5"/>
  </g>
</svg>
