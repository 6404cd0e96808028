<svg xmlns="http://www.w3.org/2000/svg" viewBox="0 0 160 160" stroke-linecap="round" stroke-linejoin="round">
  <rect width="160" height="160" fill="#c6d3e6"/>
  <defs>
    <pattern id="tartan" width="20" height="20" patternUnits="userSpaceOnUse" patternTransform="rotate(20)">
      <path d="M0 0h20v20H0z" fill="#c8392f"/>
      <path d="M0 6h20M6 0v20" stroke="#1f5a3c" stroke-width="8" opacity=".6"/>
      <path d="M0 16h20M16 0v20" stroke="#f7d84a"/>
    </pattern>
  </defs>
  <path d="M80 86L78 14M92 88l22-62M102 94l40-46M60 88L42 52M48 114l-26 30" stroke="#33262a" stroke-width="7"/>
  <path d="M78 12v4M79 50v1M115 24l-2 5M103 57v1M143 47l-3 3M123 70v.1M22 144l-2 2" stroke="#fff6dd" stroke-width="11"/>
  <path d="M78 34q14 18 29 12 8 18 25 14 6 16 2 28" fill="none" stroke="#d59f1e" stroke-width="2.5"/>
  <path d="M134 86l-5 14h10z" fill="#d59f1e"/>
  <path d="M40 108q6-28 40-28 44 0 44 32 0 30-38 28-20-2-28-16-18 0-18-16z" fill="url(#tartan)" stroke="#33262a" stroke-width="2.5"/>
  <path d="M88 112l18-4 4 15-18 4z" fill="#d9b98a" stroke="#33262a" stroke-width="1.5" stroke-dasharray="3 3"/>
</svg>
