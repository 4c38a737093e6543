<svg xmlns="http://www.w3.org/2000/svg" viewBox="0 0 320 170">
  <defs>
    <g id="house">
      <path d="M0 0h26v18H0z"/>
      <path d="M-4 0 13-12 30 0z" fill="#7a2e1d"/>
      <path d="M5 7h6v11H5zM16 6h6v6h-6z" fill="#fff6df"/>
    </g>
    <g id="palm">
      <path d="M0 0q-6 24-2 50" fill="none" stroke="#5b3a22" stroke-width="4"/>
      <path d="M0 0q-16-12-28 6 14-8 28-6-8-20-22-16 13 5 22 16 6-20 22-17Q9-11 0 0q18-10 28 8Q14-1 0 0q14 6 14 20Q8 8 0 0q-16 6-17 20Q-9 8 0 0" fill="#07583c"/>
    </g>
  </defs>
  <path d="M0 0h320v170H0z" fill="#fbd57a"/>
  <circle cx="236" cy="46" r="32" fill="#f7b544"/>
  <circle cx="236" cy="46" r="22" fill="#e4472f"/>
  <path d="M0 70Q40 14 92 52q40-34 88 14 50 0 90 34H0z" fill="#5b56b0"/>
  <path d="M0 96h320v74H0z" fill="#1c5fb8"/>
  <path d="M0 78q70-32 130 10 50 30 92 82H0z" fill="#23a06b"/>
  <path d="M0 128q90-30 176 42H0z" fill="#8cc152"/>
  <use href="#house" x="58" y="72" fill="#ee6f9b"/>
  <use href="#house" x="102" y="98" fill="#f1b517"/>
  <use href="#house" x="52" y="132" fill="#d21034"/>
  <use href="#house" x="96" y="146" fill="#1c3f9e"/>
  <use href="#palm" x="28" y="84"/>
  <use href="#palm" x="162" y="96"/>
  <path d="M262 84v44h-28zM266 98l20 30h-20z" fill="#fff6df"/>
  <path d="M232 132h58l-10 11h-38z" fill="#d21034"/>
  <path d="M196 110q6-5 12 0t12 0M236 156q6-5 12 0t12 0M288 150q6-5 12 0t12 0M290 108q6-5 12 0t12 0" fill="none" stroke="#9fd3f5" stroke-width="2"/>
</svg>
