import widgets/tooltips { Tooltips }
import ./bars { BottomBar, TopBar }
import ./sheets { OpenSheet }
import ./stage { Stage }

view Page() {
  <main class="dark">
    <TopBar/>
    <div class="stage"><div class="frame"><Stage/></div></div>
    <BottomBar/>
    <OpenSheet/>
    <Tooltips/>
  </main>
}
