<svg xmlns="http://www.w3.org/2000/svg" viewBox="0 0 32 32">
  <rect width="32" height="32" rx="7" fill="#0b182b"/>
  <path d="M7 18C5 1 27 1 25 18ZM10 18l-2 10M16 18v11M22 18l2 10" fill="#1d5566" stroke="#9beaf5" stroke-width="1.6" stroke-linecap="round"/>
  <ellipse cx="16" cy="12" rx="2.6" ry="3.4" fill="#f0485c"/>
</svg>
