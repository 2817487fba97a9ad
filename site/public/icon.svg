<svg xmlns="http://www.w3.org/2000/svg" viewBox="0 0 32 32">
  <path d="M1 8l4-4 25 1 1 20-4 3-25-1z" fill="#f1ece3" stroke="#6d665c"/>
  <path d="M2 22l9-5 6 1 13-9" fill="none" stroke="#c29a4e" stroke-width="2"/>
  <path d="M7 9h14v13H7z" fill="none" stroke="#1462cf" stroke-width="2.5"/>
</svg>
