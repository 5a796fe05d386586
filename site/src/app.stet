import ./stage { Stage }

view Page() {
  <main class="dark">
    <header><h1>"The Ball in the Well"</h1></header>
    <div class="stage"><div class="frame"><Stage/></div></div>
  </main>
}
