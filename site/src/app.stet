import ./bars { BottomBar, TopBar }
import ./stage { Stage }

view Page() {
  <main class="dark">
    <TopBar/>
    <div class="stage"><div class="frame"><Stage/></div></div>
    <BottomBar/>
  </main>
}
