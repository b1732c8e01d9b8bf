<svg xmlns="http://www.w3.org/2000/svg" viewBox="0 0 26 26">
  <path fill="#5aa2ee" d="M0 20h6v6H0zM13.3 20h6v6h-6z"/>
  <path fill="#376dbb" d="M6.7 20h6v6h-6zM20 20h6v6h-6zM0 13.3h6v6H0z"/>
  <rect x="9" y="1" width="16" height="16" rx="2" fill="none" stroke="#ffb43c" stroke-width="1.5"/>
  <path fill="#ffb43c" d="M12 9h5v5h-5zM17 4h5v5h-5z"/>
</svg>
