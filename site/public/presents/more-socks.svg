<svg xmlns="http://www.w3.org/2000/svg" viewBox="0 0 160 160" stroke-linecap="round" stroke-linejoin="round">
  <rect width="160" height="160" fill="#e9b9b4"/>
  <defs>
    <path id="shape" d="M0 0h36v70q2 22-18 28l-30 14q-18 6-22-8-3-12 10-19L0 68z"/>
    <clipPath id="inside"><use href="#shape"/></clipPath>
    <g id="sock">
      <use href="#shape" fill="#c9a227"/>
      <g clip-path="url(#inside)" fill="none" stroke-width="7">
        <path d="M-6 26l8-6 8 6 8-6 8 6 8-6 8 6M-6 62l8-6 8 6 8-6 8 6 8-6 8 6" stroke="#7a3d8c"/>
        <path d="M-6 44l8-6 8 6 8-6 8 6 8-6 8 6M-10 72l18 34" stroke="#ee6a2c"/>
        <path d="M0 0h36v13H0z" fill="#6f8f2a"/>
        <path d="M7 0v13M14 0v13M22 0v13M29 0v13" stroke="#48611a" stroke-width="1.5"/>
        <circle cx="37" cy="88" r="17" fill="#f08fb0"/>
        <circle cx="-30" cy="104" r="17" fill="#6f8f2a"/>
      </g>
      <use href="#shape" fill="none" stroke="#33262a" stroke-width="2.5"/>
    </g>
  </defs>
  <use href="#sock" transform="translate(66 18) rotate(5) scale(-1 1.1)"/>
  <use href="#sock" transform="translate(116 40) rotate(-5) scale(-.85 .72)"/>
  <g stroke="#33262a" stroke-width="1.5">
    <path d="M40 66l6-4 5 4-1 7-8 1zM98 82l5-2 3 5-4 4-5-2z" fill="#e9b9b4"/>
    <path d="M134 22q-18-16-16 2 2 8 16 2 12 10 16 2 4-18-16-6z" fill="#e8dfcb"/>
    <path d="M135 18l-2 12" stroke-width="3.5"/>
  </g>
</svg>
