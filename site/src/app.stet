import widgets/dialog { ConfirmDialog }
import widgets/toasts { ToastList }
import widgets/tooltips { Tooltips }
import ./bars { BottomBar, TopBar }
import ./bench { Bench }
import ./game
import ./keys
import ./saved_aims
import ./sharing { BrowserCopier, Copier }
import ./sheets { OpenSheet }
import ./stage { Stage }

with Copier = BrowserCopier {}

// Nothing but a throw has an aim remembered.
claim never uses saved_aims.remember except [game.throw]

view Page() {
  <main class="dark" class.building={game.is_building} on.keydown={keys.press(event)}>
    <TopBar/>
    <div class="stage"><div class="frame"><Stage/></div></div>
    if game.is_building { <Bench/> } else { <BottomBar/> }
    <OpenSheet/>
    <ConfirmDialog/>
    <ToastList/>
    <Tooltips/>
  </main>
}
