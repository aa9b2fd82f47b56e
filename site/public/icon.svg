<svg xmlns="http://www.w3.org/2000/svg" viewBox="0 0 32 32">
  <path d="M2 12l7-6h21l-7 6z" fill="#eec08a"/>
  <path d="M23 12l7-6v15l-7 6z" fill="#83301b"/>
  <path d="M2 12h3v15H2zM6.5 12h3v15h-3z" fill="#dfa35c"/>
  <path d="M11 12h12v15H11z" fill="#b4502e"/>
</svg>
