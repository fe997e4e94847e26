<svg xmlns="http://www.w3.org/2000/svg" viewBox="0 0 32 32">
  <rect width="32" height="32" rx="7" fill="#0f8188"/>
  <path d="M23 23Q25 10 16 3Q12 13 5 20Z" fill="#fffaf0"/>
  <path d="M6 25H28L24 28H6Z" fill="#e9bd78"/>
</svg>
