import widgets/dialog { ConfirmDialog }
import widgets/toasts { ToastList }
import widgets/tooltips { Tooltips }
import ./bars { BottomBar, TopBar }
import ./bench { Bench }
import ./game
import ./keys
import ./sharing { BrowserCopier, Copier }
import ./sheets { OpenSheet }
import ./stage { Stage }

with Copier = BrowserCopier {}

view Page() {
  <main class="dark" class.building={game.is_building} on.keydown={keys.press(event)}>
    <TopBar/>
    <div class="stage"><div class="frame"><Stage/></div></div>
    if game.is_building { <Bench/> } else { <BottomBar/> }
    <OpenSheet/>
    <ConfirmDialog/>
    <ToastList/>
    <Tooltips/>
  </main>
}
