<svg xmlns="http://www.w3.org/2000/svg" viewBox="0 0 40 40">
  <path d="M12 9h16c0 3 8 5 8 14 0 7-5 15-8 15H12c-3 0-8-8-8-15 0-9 8-11 8-14z" fill="#c23a22"/>
  <rect x="8" y="3" width="24" height="5" rx="2.5" fill="#8fbb5c"/>
  <path d="M14 17q-5 7 0 14M26 17q5 7 0 14M18 20q-2.5 4 0 8M22 20q2.5 4 0 8" fill="none" stroke="#fff" stroke-width="1.8" stroke-linecap="round"/>
</svg>
