<svg xmlns="http://www.w3.org/2000/svg" viewBox="-36 -40 72 72"><path d="M0-19Q-1-29 4-35" fill="none" stroke="#5a3a1e" stroke-width="4"/><path d="M2-28Q9-40 21-35Q15-24 2-28Z" fill="#2f6b2c"/><path d="M0-21C9-31 31-28 31-3C31 17 17 31 7 30Q0 28-7 30C-17 31-31 17-31-3C-31-28-9-31 0-21Z" fill="#d23c2e"/></svg>
