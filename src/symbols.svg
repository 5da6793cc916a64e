<g id="clearing"><path d="M-8.5 0H4M2.2-3.2 9 0 2.2 3.2Z" fill="none" stroke="#e3e8d9" stroke-width="6"/></g>
<g id="current"><path d="M-8.5-.8H2.6L1.6-3.7 9.8 0 1.6 3.7 2.6.8H-8.5Z" fill="#17455f"/></g>
<g id="eye"><path d="M0 0a1.5 1.5 0 0 1 3 0 3.2 3.2 0 0 1-6.4 0 5 5 0 0 1 10 0 6.8 6.8 0 0 1-13.6 0 8.6 8.6 0 0 1 15.4-5.3" fill="none" stroke="#17455f" stroke-width="1.5"/></g>
<g id="reef"><path d="M-7-7 0 0M0-7-7 0M3-3l6 6M9-3 3 3M-4 3l5 5M1 3l-5 5" fill="none" stroke="#1d1a17" stroke-width="1.8"/></g>
<g id="sand" stroke="#1d1a17"><path d="M-2 9Q-3 2 1-4" fill="none" stroke-width="2"/><path d="M1-4Q-6-9-10-2-5-5 1-4-2-12-8-10-2-9 1-4 2-12 9-10 4-9 1-4 9-8 11 0 7-4 1-4 7-2 6 4 4-1 1-4-6-3-6 3-3-2 1-4Z" fill="#2c6b35" stroke="#1c4a23" stroke-width=".9"/></g>
<g id="crabs" fill="#1d1a17" stroke="#1d1a17" stroke-width="1.2"><ellipse cy="2" rx="4.8" ry="3.2"/><path d="M-4 2l-4-.5-2 2M-4 3.5l-3.5 1.5-1 2.5M-3 5l-2 3.5M4 2l4-.5 2 2M4 3.5l3.5 1.5 1 2.5M3 5l2 3.5M-4 0l-2.5-3M4 0l2.5-3M-1.5-1v-2M1.5-1v-2" fill="none"/><path d="M-6.5-3Q-10-5.5-7-9L-6.2-5.5-4-7.5Q-3.5-4-6.5-3ZM6.5-3Q10-5.5 7-9L6.2-5.5 4-7.5Q3.5-4 6.5-3Z" stroke-width=".6"/></g>
<g id="hill" stroke="#5b4a30" stroke-width=".9"><path d="M-12 6Q-5 1-1-8L2-5Q6 2 12 6" fill="#e0d2a6"/><path d="M-1-8 0-2-2 2M1-3l1 6M3.5-1l1 6M6 2l.8 4M8.5 4l.4 2.5" fill="none"/></g>
<g id="ship" fill="#1d1a17" stroke="#f3ecd9" stroke-width="3" paint-order="stroke"><path d="M-15 1H-8V-3H-4L-3-10H1L0-3H6V1H16L11 8H-13ZM9 1V-11h.8V1Z"/><path d="M-2-12q-4-4-8-2t-7-1" fill="none" stroke="#1d1a17" stroke-width="1.2"/></g>
<g id="nut"><path d="M0-18C10-18 17-10 17 0S9 17 0 19.5C-9 17-17 10-17 0S-10-18 0-18Z" fill="none" stroke="#f3ecd9" stroke-width="5.5"/><path d="M0-18C10-18 17-10 17 0S9 17 0 19.5C-9 17-17 10-17 0S-10-18 0-18Z" fill="#a9713a" stroke="#3a210d" stroke-width="1.4"/><path d="M-13 4Q-11 11-6 15M-7 5Q-6 11-3 16M-1 6 0 16M5 6Q5 11 3 16M12 4Q11 10 7 14M-14-3q0-4 3-8M14-3q0-4-3-8M-16 6l-1.5 3M-12 13l-1 3M-6 17.5l-.5 2.5M-1.5 19l-1 2.5M1.5 19l1 2.5M6 17.5l.5 2.5M12 13l1 3M16 6l1.5 3M-17-2l-1.5 3M17-2l1.5 3" fill="none" stroke="#4f2e12" stroke-width=".9"/><path d="M-3.6-13h0M3.6-13h0M0-8h0" stroke="#241406" stroke-width="4.4"/></g>
<g id="burst"><path d="M0-9 2-4 7-6.5 4.5-1.5 9 1 4 2.5 5.5 8 1 4.5-2 9-3 3.5-8.5 4.5-4.5 0-8-4.5-2.5-3.5Z" fill="#c0281c" stroke="#f3ecd9" stroke-width="1"/></g>
<g id="gust"><path d="M-8-1.3H2L.5-5 9 0 .5 5 2 1.3H-8L-6.5 0Z" fill="#1d1a17"/></g>
<g id="compass_point" stroke="#1d1a17" stroke-width=".6"><path d="M25 0 7.8 -4.5 0 0Z" fill="#f3ecd9"/><path d="M25 0 7.8 4.5 0 0Z" fill="#1d1a17"/></g>
<g id="lily" fill="none" stroke="#17455f" stroke-width=".9"><path d="M0 1.2C-2.8-2.4-1.6-4.6 0-4.6S2.8-2.4 0 1.2Z" fill="#17455f" stroke="none"/><path d="M-2 4Q-.3 2.6-1.2.6C-2.4-2-5-1.4-4.4.4M2 4Q.3 2.6 1.2.6C2.4-2 5-1.4 4.4.4M-2.2 1.7H2.2M0 1V4.2"/></g>
<g id="cliff"><path d="M-11-2-7-8 1-9 5-6 11-4 10 4 4 9-3 7-9 7Z" fill="#e0d2a6" stroke="#1d1a17" stroke-width="1.4"/><path d="M-11-2l4 1M-9-5l3 2M-7-8l2 3M-3-8.5v3M1-9v3M5-6 3-3M11-4 7-2M10.5 0h-4M10 4 6 2M7 6.5 4.5 3M4 9 2 4M0 8V4M-3 7V3M-6 7l1-4M-9 7l2-4M-10 2h3" stroke="#3d3222"/></g>
<g id="seedling" stroke="#1d1a17" stroke-width="1.4"><circle cx="52" cy="-32" r="13" fill="#f7c93e" stroke="none"/><path d="M-84 24q7-5 14 0t14 0 14 0M42 24q7-5 14 0t14 0 14 0" fill="none" stroke="#17455f"/><path d="M-76 50Q-30 22 6 26T76 50Z" fill="#f7c93e"/><path d="M-1 12Q-34-2-47-30-14-26-1 12ZM0 10Q-16-26-3-60 14-28 0 10ZM1 12Q8-22 38-32 32 0 1 12Z" fill="#4d9150"/><path d="M-1 12Q-16-12-47-30M0 10Q-2-24-3-60M1 12Q16-12 38-32M-12-2l-10-2M-20-10l-11-3M-14-4l-2-10M-23-13l-3-8M-1-14l-6-9M-1-14l6-10M-2-28l-6-9M-2-28l6-10M12-4l10-2M20-14l10-3M13-6l1-9" fill="none" stroke-width=".8"/><path d="M-26 30C-27 12-8 6 4 9S28 20 27 32C14 43-16 42-26 30Z" fill="#7a4a22"/><path d="M-20 27Q0 14 21 27M-17 33Q2 24 19 33M-16 19Q-4 11 12 16M-48 44h0M-38 40h0M40 42h0M52 45h0M32 46h0M-28 46h0" fill="none" stroke-width="1"/><path d="M-4 11 0 3l4 8" fill="#4d9150"/></g>
<g id="seascape" stroke="#1d1a17" stroke-width="1.4" fill="none"><path d="M-26-2A26 26 0 0 1 26-2Z" fill="#f7c93e"/><path d="M-84-2H84M0-36v-14M-18-31l-7-12M18-31l7-12M-30-19l-12-7M30-19l12-7"/><path d="M-70-38q7-8 12 0 5-8 12 0M46-48q6-7 10 0 4-7 10 0" stroke-width="1.6"/><path d="M-26 6h52M-18 12h36M-10 18h20" stroke="#c0281c"/><path d="M-80 10q5-4 10 0t10 0 10 0 10 0M40 10q5-4 10 0t10 0 10 0 10 0M-76 27q6-5 12 0t12 0 12 0 12 0M28 27q6-5 12 0t12 0 12 0 12 0M-80 44q8-7 16 0t16 0 16 0 16 0 16 0 16 0 16 0 16 0 16 0 16 0" stroke="#17455f"/></g>
