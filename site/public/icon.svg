<svg xmlns="http://www.w3.org/2000/svg" viewBox="0 0 32 32"><rect width="32" height="32" rx="7" fill="#5b3a66"/><circle cx="21" cy="12" r="6" fill="#ffe9b8"/><path d="M0 22c8-10 14-8 20-3s9 4 12 2v4a7 7 0 0 1-7 7H7a7 7 0 0 1-7-7z" fill="#eeb66b"/></svg>
