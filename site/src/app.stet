import ./stage { Stage }

view Page() {
  <main class="game dark">
    <header><h1>"Mend the Broken Mountain"</h1></header>
    <Stage/>
  </main>
}
