.rules { display: grid; gap: 0.45rem }
label { font-weight: 400 }
.pick { display: flex; flex-direction: row; align-items: center; justify-content: space-between }
select { flex: none; width: 13.5rem; background-color: var(--paper) }
