import widgets/toasts { ToastList }
import widgets/tooltips { Tooltips }
import ./bars { BottomBar, TopBar }
import ./keys
import ./sheets { OpenSheet }
import ./stage { Stage }

view Page() {
  <main class="dark" on.keydown={keys.press(event)}>
    <TopBar/>
    <div class="stage"><div class="frame"><Stage/></div></div>
    <BottomBar/>
    <OpenSheet/>
    <ToastList/>
    <Tooltips/>
  </main>
}
