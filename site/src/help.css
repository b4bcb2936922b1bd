header { display: flex; justify-content: space-between; align-items: center }
p, ol { margin: 0.6rem 0 }
ol { padding-inline-start: 1.25rem }
b { color: var(--gold) }

svg[role=img] { display: block; width: 100%; border-radius: 0.5rem }
.older { stroke: var(--ink); stroke-width: 3.5 }
.younger { stroke: #5ae1ff; stroke-width: 3.5 }
text { fill: white; font: 600 15px var(--font-sans) }
