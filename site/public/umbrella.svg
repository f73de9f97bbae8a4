<svg xmlns="http://www.w3.org/2000/svg" viewBox="-24 -23 48 48" stroke="#33264a" stroke-width="2" stroke-linejoin="round">
  <path d="M0-20V17q0 5-4 5t-4-5" fill="none" stroke="#b07d54" stroke-width="3"/>
  <path d="M-21 0q3-17 21-17t21 17q-7-5-14 0q-7-5-14 0q-7-5-14 0z" fill="#d92b3a"/>
  <path d="M-7 0q0-13 7-17q7 4 7 17q-7-5-14 0z" fill="#fffaf0"/>
</svg>
