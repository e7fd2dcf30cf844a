<svg xmlns="http://www.w3.org/2000/svg" viewBox="0 0 32 32">
  <rect width="32" height="32" rx="6" fill="#2c3152"/>
  <circle cx="8" cy="9" r="5" fill="#ffc857"/>
  <path d="M6 28v-8h7v8zM14 28V8h7v20z" fill="#f3e7cc"/>
  <path d="M22 28V17h6v11z" fill="#8492d8"/>
</svg>
