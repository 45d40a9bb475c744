ul { display: grid; gap: 0.45rem }

li { display: grid; grid-template-columns: minmax(0, 1fr) auto; column-gap: 0.5rem; align-items: center }

.role { font-size: 0.8rem; font-weight: 400 }
.their-time { grid-column: 1 / -1; margin-left: 1.6rem }
