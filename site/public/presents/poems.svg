<svg xmlns="http://www.w3.org/2000/svg" viewBox="0 0 160 160" stroke-linecap="round" stroke-linejoin="round">
  <rect width="160" height="160" fill="#d5e3bd"/>
  <g stroke="#33262a" stroke-width="2.5">
    <path d="M22 34l34-18h84v106l-34 22z" fill="#f7efd8"/>
    <path d="M36 29h78v108M46 24h77v107M54 20h77v106" fill="none" stroke="#bcae8a" stroke-width="1.2"/>
    <rect x="20" y="34" width="86" height="110" rx="3" fill="#7a3d8c"/>
    <rect x="28" y="42" width="70" height="94" fill="none" stroke="#e2b53e" stroke-width="1.5"/>
    <path d="M58 120q-4-40 12-30" fill="none" stroke="#8fbf4e"/>
    <path d="M57 114q-14 0-14-12 12 0 14 12z" fill="#8fbf4e" stroke="none"/>
    <path d="M74 88h.1M81 94h.1M78 102h.1M69 102h.1M67 93h.1" stroke="#f08fb0" stroke-width="10"/>
    <path d="M74 96h.1" stroke="#f7d84a" stroke-width="7"/>
  </g>
  <g fill="#f3d372" font-family="Georgia, serif" font-weight="bold" text-anchor="middle">
    <text x="63" y="59" font-size="13">O,</text>
    <text x="63" y="74" font-size="13">Begonia!</text>
    <text x="63" y="131" font-size="8">VOL. 1 OF 9</text>
  </g>
</svg>
