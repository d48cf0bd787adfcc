import ./stage { Stage }

view Page() {
  <main class="game">
    <div class="stage"><Stage/></div>
  </main>
}
