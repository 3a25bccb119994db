import ./stage { Stage }

view Page() {
  <main class="game dark">
    <div class="stage"><Stage/></div>
    <aside class="panel"><h1>"Before the Dust Arrives"</h1></aside>
  </main>
}
