<svg xmlns="http://www.w3.org/2000/svg" viewBox="0 0 32 32">
  <path d="M13 20h6v11h-6z" fill="#c9923f"/>
  <path d="M16 1l7 10h-3l8 12H4l8-12H9z" fill="#2f6b45"/>
</svg>
