.rules { display: grid; gap: 0.45rem }
label { font-weight: 400 }
.pick { display: grid; grid-template-columns: 5.6rem minmax(0, 1fr); align-items: center }
select { width: 100%; background-color: var(--paper) }
