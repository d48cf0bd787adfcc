<svg xmlns="http://www.w3.org/2000/svg" viewBox="-1.2 -1.2 2.4 2.4"><path d="M0 .95C-1.7-.2-.6-1.4 0-.45C.6-1.4 1.7-.2 0 .95Z" fill="#e8384f"/></svg>
