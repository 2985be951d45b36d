<svg xmlns="http://www.w3.org/2000/svg" viewBox="0 0 16 16">
  <rect x="1" y="1" width="4" height="14" rx="1" fill="#55718c"/>
  <rect x="6" y="1" width="4" height="6" rx="1" fill="#bf4129"/>
  <rect x="11" y="7" width="4" height="8" rx="1" fill="#4146b8"/>
</svg>
