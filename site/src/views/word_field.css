form { display: grid; gap: 2px; text-align: center }
.option { display: flex; flex: 1; justify-content: space-between; align-items: baseline; gap: 12px }
