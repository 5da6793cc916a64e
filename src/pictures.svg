<g id="banquet" stroke="#1d1a17" stroke-width="1.4"><path d="M-82 50Q-40 30 0 32T82 50Z" fill="#b9b4ab"/><path d="M-40 12l-20 2-9 18M-40 18l-14 8-4 16M-32 24l-11 8v12M8 12l16 4 4 12M6 18l12 10 1 14M0 24l7 9-1 11M-42 4l-14-10-2-10M10 4l14-10 2-10M-24-6v-12M-8-6v-12" fill="none" stroke-width="3.4"/><path d="M-59-22v-34M-64-56v8q5 6 10 0v-8M27-22v-18" fill="none" stroke-width="1.8"/><ellipse cx="27" cy="-48" rx="5" ry="8" fill="#f3ecd9"/><path d="M-58-13C-72-17-71-32-65-37L-59-24-52-37C-46-30-46-17-58-13ZM26-13C40-17 39-32 33-37L27-24 20-37C14-30 14-17 26-13Z" fill="#c0281c"/><ellipse cx="-16" cy="10" rx="30" ry="18" fill="#c0281c"/><circle cx="-24" cy="-21" r="5" fill="#f3ecd9"/><circle cx="-8" cy="-21" r="5" fill="#f3ecd9"/><path d="M-22-20h0M-6-20h0" stroke-width="4"/><path d="M-26 2q10 8 20 0" fill="none"/><path d="M-33 12q17 5 34 0L-16 37Z" fill="#f3ecd9"/><path d="M32 22C32 50 74 50 74 22Z" fill="#7a4a22"/><ellipse cx="53" cy="22" rx="21" ry="7" fill="#fffaf0"/><ellipse cx="53" cy="22" rx="15" ry="3.6" fill="#b9b4ab" stroke-width=".8"/><path d="M40 31l4 7M50 33l1 7M60 32l-2 7M68 30l-3 6M-66 47h0M-30 45h0M-6 46h0M30 46h0" stroke-width="1"/></g>
<g id="wreck" stroke="#1d1a17" stroke-width="1.4"><path d="M-52 38-40 12-30 24-18 0-10 12 0-20 11 10 20 2 29 24 40 14 52 38Z" fill="#eec3ae"/><path d="M0-20 2 12-4 30M-18 0l-1 24M20 2l-2 24M-40 12l1 18M40 14l-2 16" fill="none" stroke-width=".9"/><path d="M-28-52C-62-50-60-4-22-10L-16-19-23-25-17-33-25-38-21-46Z" fill="#7a4a22"/><path d="M-28-52Q-38-28-22-10L-16-19-23-25-17-33-25-38-21-46Z" fill="#fffaf0"/><path d="M32-50C66-44 58 0 22-9L17-18 24-23 19-32 27-36 24-45Z" fill="#7a4a22"/><path d="M32-50Q40-26 22-9L17-18 24-23 19-32 27-36 24-45Z" fill="#fffaf0"/><path d="M-41-43q-8 13 0 24M45-39q6 13-4 23M0-32v-20M-7-33l-5-16M7-33l6-16" fill="none" stroke-width="1"/><path d="M-84 38q7-7 14 0t14 0 14 0 14 0 14 0 14 0 14 0 14 0 14 0 14 0 14 0 14 0M-70 48q7-6 14 0t14 0 14 0 14 0 14 0 14 0 14 0 14 0 14 0 14 0M-58 28q-4-14-16-12M-55 18q-1-10-8-14M58 28q4-14 16-12M55 18q1-10 8-14" fill="none" stroke="#17455f"/></g>
<g id="brink" stroke="#1d1a17" stroke-width="1.4"><path d="M-82-50H22V48H-82Z" fill="#f3ecd9" stroke-width="2"/><path d="M-76-44H16V42H-76Z" fill="#e3e8d9" stroke-width=".9"/><path d="M-54-38l3 11 11 3-11 3-3 11-3-11-11-3 11-3Z" fill="#f7c93e" stroke-width="1"/><path d="M-30-30q5-4 10 0t10 0 10 0M-44 32q5-4 10 0t10 0 10 0 10 0 10 0M-24 18q5-4 10 0t10 0 10 0" fill="none" stroke="#17455f"/><path d="M-68 22Q-44 20-30 2T38-8" fill="none" stroke="#c0281c" stroke-width="2.4" stroke-dasharray="4 6"/><path d="M42 4C42-14 64-18 74-4S78 22 74 26C58 30 42 22 42 4Z" fill="#7a4a22"/><path d="M51-3h0M59-5h0M56 3h0" stroke-width="4.6"/><path d="M49 13q6 9 17 10M60 11l9 8M69-1q6 8 5 17M50-24l-6-8M61-24l-2-11M72-19l4-9" fill="none" stroke-width="1"/></g>
<g id="hourglass" stroke="#1d1a17" stroke-width="1.4"><path d="M-66-46C-66-16-48-12-48-3S-66 10-66 40H-22C-22 10-40 6-40-3S-22-16-22-46Z" fill="#e3e8d9"/><path d="M-66 40Q-66 30-63 24L-44 12-25 24Q-22 30-22 40Z" fill="#f7c93e"/><path d="M-75-53h62v7h-62ZM-75 40h62v7h-62Z" fill="#7a4a22"/><path d="M-71-46v86M-17-46v86M-44 5h0" stroke-width="2"/><path d="M58-54A16 16 0 1 0 74-32 14 14 0 0 1 58-54Z" fill="#f7c93e"/><path d="M14-44v8M10-40h8M28-22v6M25-19h6" stroke-width="1"/><path d="M16 26C12-8 62-12 66 26Z" fill="#7a4a22"/><path d="M27 12h0M35 8h0M34 17h0" stroke-width="4.6"/><path d="M45 5q11 5 14 16M44 13q6 3 7 10" fill="none" stroke-width="1"/><path d="M0 26q6-5 12 0t12 0 12 0 12 0 12 0 12 0 12 0M6 37q6-5 12 0t12 0 12 0 12 0 12 0 12 0M18 47q6-5 12 0t12 0 12 0 12 0" fill="none" stroke="#17455f"/></g>
<g id="bump"><path d="M0-7 1.3-3.2 5-5 3.2-1.3 7 0 3.2 1.3 5 5 1.3 3.2 0 7-1.3 3.2-5 5-3.2 1.3-7 0-3.2-1.3-5-5-1.3-3.2Z" fill="#5a1e9e" stroke="#f3ecd9" stroke-width="2" paint-order="stroke"/></g>
