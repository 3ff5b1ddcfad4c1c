<svg xmlns="http://www.w3.org/2000/svg" viewBox="-52 -98 104 104">
  <path d="M-11-50C-10-25-22 4 0 4S10-25 11-50" fill="#fbf1dc"/>
  <path d="M-46-46C-44-108 44-108 46-46Q0-34-46-46" fill="#e5432f"/>
  <g fill="#fbf1dc"><circle cx="-22" cy="-60" r="7"/><circle cx="-2" cy="-77" r="8"/><circle cx="22" cy="-62" r="7"/></g>
</svg>
