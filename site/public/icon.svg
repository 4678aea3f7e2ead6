<svg xmlns="http://www.w3.org/2000/svg" viewBox="0 0 32 32"><rect width="32" height="32" rx="7" fill="#1d6b5f"/><path d="M16 6l11 10h-3v9h-5.5v-7h-5v7H8v-9H5z" fill="#fff8e4"/></svg>
