<svg xmlns="http://www.w3.org/2000/svg" viewBox="0 0 32 32"><rect width="32" height="32" rx="6" fill="#27406b"/><path d="M2 28 13 5l8 23Z" fill="#c4583a"/><path d="m16 11 3-1 11 18h-8Z" fill="#e09a5a"/><path d="M7.3 17h9.9l1.4 4H5.3ZM19.5 21h6.2l2.5 4h-7.3Z" fill="#f7e7c4"/></svg>
