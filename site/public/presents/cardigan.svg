<svg xmlns="http://www.w3.org/2000/svg" viewBox="0 0 160 160" stroke-linecap="round" stroke-linejoin="round">
  <rect width="160" height="160" fill="#ffd9a0"/>
  <g stroke="#33262a" stroke-width="2.5">
    <path d="M80 32V22q9-3 6-10-6-6-12 1" fill="none"/>
    <path d="M46 38Q26 44 12 96l18 6 16-36zM114 38q24 8 34 110l-19 2-15-82z" fill="#b0509a"/>
    <path d="M64 30l-20 8-2 92h38v8h38l-2-100-20-8z" fill="#8fa32e"/>
    <path d="M46 80l8-8 8 8 8-8 8 8M82 88l8-8 8 8 8-8 8 8" fill="none" stroke="#ee6a2c" stroke-width="6"/>
    <path d="M64 30l16 30 16-30z" fill="#55621a"/>
    <path d="M42 120h38v10H42zM80 128h38v10H80zM50 94h18v16H50z" fill="#ee6a2c"/>
    <path d="M80 60v70" fill="none"/>
    <g fill="#f08fb0" stroke-width="1.5">
      <circle cx="56" cy="54" r="6"/><circle cx="104" cy="58" r="6"/><circle cx="103" cy="108" r="6"/>
      <circle cx="27" cy="76" r="5"/><circle cx="132" cy="96" r="5"/><circle cx="137" cy="128" r="5"/>
    </g>
    <path d="M85 68h.1M85 98h.1M85 118h.1" stroke-width="6"/>
  </g>
</svg>
