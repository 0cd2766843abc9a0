<svg xmlns="http://www.w3.org/2000/svg" viewBox="-32 -60 64 64">
  <path d="M-20-56h40l-4 52q0 4-4 4h-24q-4 0-4-4z" fill="#fdecc4" stroke="#6d8791" stroke-width="3"/>
  <path d="M-16.5-32h33l-2 27h-29z" fill="#b4561a"/>
</svg>
