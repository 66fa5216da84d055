<svg xmlns="http://www.w3.org/2000/svg" viewBox="0 0 64 64">
  <rect width="64" height="64" rx="14" fill="#5bb3b0"/>
  <path d="M20 44 Q20 24 30 24 Q40 24 40 44 Z" fill="#dc3d2c"/>
  <circle cx="30" cy="21" r="6" fill="#5a3620"/>
  <path d="M12 20 Q30 2 48 20 Q30 16 12 20 Z" fill="#f0d58a"/>
  <path d="M3 36 Q32 46 61 34 Q53 53 40 53 H22 Q10 52 3 36 Z" fill="#402a19"/>
</svg>
