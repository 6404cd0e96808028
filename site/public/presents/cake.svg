<svg xmlns="http://www.w3.org/2000/svg" viewBox="0 0 160 160" stroke-linecap="round" stroke-linejoin="round">
  <rect width="160" height="160" fill="#f6e3a4"/>
  <path d="M0 112h160v48H0z" fill="#c79a68"/>
  <g stroke="#33262a" stroke-width="2.5">
    <ellipse cx="80" cy="120" rx="70" ry="20" fill="#f4f7fb"/>
    <path d="M96 128l6 5-4 3 8 5-3 8 9 9" fill="none" stroke-width="1.8"/>
    <path d="M28 68l2 46q50 26 100 0l3-42z" fill="#4e2c1c"/>
    <path d="M27 68q4-20 36-18 18 9 36 2 32 2 35 20-1 16-9 9-5-3-7 6-4 10-11 0-8-4-13 3-5 20-13 1-8-6-16-2-7 9-12-3-8-7-13-1-11 6-13-17z" fill="#eee6c4"/>
    <path d="M84 62l24-38 8 5-14 36z" fill="#cfd6dc"/>
    <path d="M108 24l26-10 4 8-22 7z" fill="#8a4b2a"/>
    <circle cx="58" cy="58" r="8" fill="#c22c3a"/>
    <path d="M58 50q-2-10-12-8" fill="none" stroke-width="2"/>
  </g>
  <path d="M40 100h1M72 114h2M112 102h1" stroke="#d63b45" stroke-width="7"/>
  <path d="M55 110h1M97 113l2-1M122 109v1M66 99h1" stroke="#6fae45" stroke-width="6"/>
  <path d="M24 44q-6-7 0-13t0-13M38 34q-5-6 0-11t0-11" fill="none" stroke="#a58c3c" stroke-width="2"/>
</svg>
