header { display: flex; justify-content: space-between; align-items: center }
p, ol { margin: 0.6rem 0 }
ol { padding-inline-start: 1.25rem }
h3 { margin: 1rem 0 0; font: 700 1.2rem var(--font-heading) }
b { color: var(--gold) }

svg[role=img] { display: block; width: 100%; border-radius: 0.5rem }
.older { stroke: var(--ink); stroke-width: 3.5 }
.younger { stroke: #5ae1ff; stroke-width: 3.5 }
text { fill: white; font: 600 15px var(--font-sans) }
