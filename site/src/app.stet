import ./stage { Stage }

view Page() {
  <main class="game light">
    <header class="bar"><h1>"Who Is Chasing Whom"</h1></header>
    <div class="stage"><Stage/></div>
  </main>
}
