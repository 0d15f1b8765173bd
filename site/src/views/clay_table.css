.clay-name { display: flex; align-items: center; gap: 0.45rem }
.in-use button { font-weight: 700 }
