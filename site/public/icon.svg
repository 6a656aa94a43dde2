<svg xmlns="http://www.w3.org/2000/svg" viewBox="55 10 130 130">
  <path fill="#f3dfae" d="M80 60Q68 40 74 20q12 18 27 28Zm80 0q12-20 6-40-12 18-27 28Z"/>
  <ellipse fill="#58b774" cx="120" cy="86" rx="56" ry="48"/>
  <ellipse fill="#a9e2b4" cx="120" cy="109" rx="33" ry="21"/>
  <path stroke="#33263f" stroke-width="20" stroke-linecap="round" d="M98 74v3m44-3v3"/>
  <path fill="none" stroke="#33263f" stroke-width="5" stroke-linecap="round" d="M105 109q15 13 30 0"/>
</svg>
