<svg xmlns="http://www.w3.org/2000/svg" viewBox="-20 -20 40 40"><rect x="-20" y="-20" width="40" height="40" rx="8" fill="#1f7a45"/><path d="M-7 12V-1Q-7-5-3-5H11M5-11L11-5L5 1" fill="none" stroke="#fff" stroke-width="4" stroke-linecap="round" stroke-linejoin="round"/></svg>
