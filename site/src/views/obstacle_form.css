fieldset { display: grid; grid-template-columns: 1fr 1fr; align-items: end; gap: 1rem }
