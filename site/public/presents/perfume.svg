<svg xmlns="http://www.w3.org/2000/svg" viewBox="0 0 160 160" stroke-linecap="round" stroke-linejoin="round">
  <rect width="160" height="160" fill="#f1cfdd"/>
  <path d="M0 134h160v26H0z" fill="#cf9fb4"/>
  <path d="M66 50Q52 30 50 20 40 2 26 14 6 12 10 32-2 48 16 56q8 16 24 4z" fill="#a9c25a" opacity=".85"/>
  <g stroke="#33262a" stroke-width="2.5">
    <path d="M92 52q24-12 34 6" fill="none" stroke-width="4"/>
    <ellipse cx="133" cy="70" rx="12" ry="16" fill="#7a3d8c" transform="rotate(-25 133 70)"/>
    <path d="M140 86l-3 20h13zM74 46h18v24H74zM66 48h8v7h-8z" fill="#e2b53e"/>
    <path d="M64 70h38l22 28-16 44H58L42 98z" fill="#eaf5f2"/>
    <path d="M47 94h72l2 4-15 41H60L45 98z" fill="#87a02e" stroke="none"/>
    <ellipse cx="83" cy="113" rx="24" ry="15" fill="#fffaf0" stroke-width="1.5"/>
    <path d="M67 113q12-13 24 0l8-6v12l-8-6q-12 13-24 0zM73 112h.1" fill="#7fa6c4" stroke-width="1.5"/>
    <ellipse cx="24" cy="143" rx="8" ry="4" fill="#33262a"/>
    <path d="M19 140l-2-7M24 139v-8M29 140l3-7" stroke-width="1.5"/>
  </g>
  <path d="M26 66q-12 16 0 26t-2 32" fill="none" stroke="#33262a" stroke-width="1.2" stroke-dasharray="2 5"/>
</svg>
