<svg xmlns="http://www.w3.org/2000/svg" viewBox="0 0 32 32">
  <path d="M6 14 5 1l10 7zM26 14l1-13-10 7z" fill="#666b7e"/>
  <circle cx="16" cy="18" r="13" fill="#fff6e0" stroke="#cdb98f"/>
  <circle cx="16" cy="19" r="8.5" fill="#666b7e"/>
  <circle cx="12.5" cy="17" r="2" fill="#ffd23f"/>
  <circle cx="19.5" cy="17" r="2" fill="#ffd23f"/>
  <ellipse cx="16" cy="23" rx="3.5" ry="2.6" fill="#2e2733"/>
</svg>
