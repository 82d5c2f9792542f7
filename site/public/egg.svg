<svg xmlns="http://www.w3.org/2000/svg" viewBox="-300 -300 600 600"><path d="M0-290C120-290 222-90 222 60C222 196 124 280 0 280C-124 280-222 196-222 60C-222-90-120-290 0-290Z" fill="#ffb347"/><path d="M-205-20l85 70 80-90 80 90 80-90 90 60" fill="none" stroke="#8f1d0a" stroke-width="40"/></svg>
