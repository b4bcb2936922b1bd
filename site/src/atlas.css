header { display: flex; justify-content: space-between; align-items: start }

section { display: grid; gap: 0.5rem }
section + section { margin-top: 1rem }
