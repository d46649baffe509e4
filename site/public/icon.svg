<svg xmlns="http://www.w3.org/2000/svg" viewBox="0 0 32 32"><rect width="32" height="32" rx="5" fill="#c5cacf"/><path d="M3 15A17 17 0 0 1 29 15L22 22A8 8 0 0 0 10 22Z" fill="#1f5f7a" stroke="#e3a63d" stroke-width="2" stroke-linejoin="round"/></svg>
