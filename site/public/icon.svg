<svg xmlns="http://www.w3.org/2000/svg" viewBox="0 0 32 32" stroke="#21130d" stroke-width="2" stroke-linejoin="round">
  <path d="M5 18V14Q5 6 16 1V18Z" fill="#f4675f"/>
  <path d="M27 18V14Q27 6 16 1V18Z" fill="#f5d33f"/>
  <path d="M5 18H16V31H5Z" fill="#5b9ef5"/>
  <path d="M16 18H27V31H16Z" fill="#7ccb57"/>
</svg>
