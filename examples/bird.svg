<svg xmlns="http://www.w3.org/2000/svg" viewBox="0 0 400 320" fill="none" stroke="#333" stroke-width="2">
  <path d="M28 142 L62 126 C70 98 108 92 128 120 L142 132 C138 84 176 34 262 20
    C258 44 250 60 238 72 C242 100 232 130 218 152 C250 166 300 158 356 138
    C354 160 346 178 334 190 L362 222 C320 228 280 224 246 216 C248 248 262 276 282 298
    C214 296 166 262 150 214 C108 206 78 184 66 154 Z"/>
  <circle cx="90" cy="128" r="6" fill="#333"/>
  <path d="M164 138 Q170 84 226 48 M182 142 Q192 104 222 82 M198 148 Q208 130 220 116"/>
  <path d="M176 212 Q194 256 238 278 M204 214 Q214 244 234 256"/>
  <path d="M270 182 L330 166 M270 194 H316 M270 204 L330 212"/>
</svg>
