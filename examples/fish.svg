<svg xmlns="http://www.w3.org/2000/svg" viewBox="0 0 400 320" fill="none" stroke="#333" stroke-width="2">
  <path d="M30 165 C50 125 90 98 135 90 C150 62 185 44 228 42 C220 62 220 84 228 102
    C255 112 275 126 292 136 C312 112 340 94 372 88 C364 118 354 140 342 158
    C354 178 364 202 370 230 C338 224 310 206 290 186 C268 202 240 216 212 223
    C214 240 218 254 226 268 C194 266 166 250 150 229 C100 226 58 205 36 182 L54 172 Z"/>
  <circle cx="84" cy="146" r="8" fill="#333"/>
  <path d="M116 116 Q146 160 116 206"/>
  <path d="M150 160 Q180 150 204 166 Q180 190 150 176"/>
  <path d="M160 88 L190 60 M186 92 L206 66 M176 230 L198 252"/>
  <path d="M302 148 L346 114 M304 160 H328 M302 174 L344 206"/>
  <path d="M218 128 Q232 140 220 154 M226 164 Q240 176 226 190 M248 144 Q260 158 248 172"/>
</svg>
