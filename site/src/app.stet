view Page() {
  <main class="flow narrow">
    <h1>"Throws from the Float"</h1>
  </main>
}
