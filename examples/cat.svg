<svg xmlns="http://www.w3.org/2000/svg" viewBox="0 0 400 320" fill="none" stroke="#333" stroke-width="2">
  <path d="M96 22 L134 52 Q152 46 170 52 L208 22 C216 52 218 78 212 102 Q208 120 198 130
    C240 146 268 184 272 226 C294 216 292 186 286 160 C282 130 324 122 332 154
    C348 220 326 286 252 296 L104 298 C86 296 88 272 108 268 C92 222 94 172 112 136
    C84 114 84 66 96 22 Z"/>
  <ellipse cx="128" cy="88" rx="6" ry="8" fill="#333"/>
  <ellipse cx="176" cy="88" rx="6" ry="8" fill="#333"/>
  <path d="M136 116 Q146 122 152 108 Q158 122 168 116"/>
  <path d="M142 210 L144 286 M236 212 C190 200 172 250 198 274 Q176 274 176 288"/>
  <path d="M300 168 L322 162 M302 196 L326 198 M296 224 L316 236"/>
</svg>
