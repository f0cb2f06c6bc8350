// The page: the plain, with the controls below it.
import widgets/dialog { ConfirmDialog }
import widgets/shortcuts { Listener }
import widgets/toasts { ToastList }
import widgets/tooltips { Tooltips }
import ./state
import ./ui/card { Card }
import ./ui/commands
import ./ui/controls { Controls }
import ./ui/masthead { Masthead }
import ./ui/plain { Plain }
import ./ui/reckoning { ReckoningPanel }

// The years are never given up without asking.
claim before state.try_again() { dialog.confirm returned true }

view Page() {
  var listener = Listener()

  <main
    class="dark"
    on.keydown={if @listener.press(event, commands.all) is some(action) { commands.run(action) }}
  >
    <Masthead/>
    <Plain/>
    <div class="panels">
      <Card/>
      if state.shows_reckoning { <ReckoningPanel/> }
    </div>
    <Controls/>
    <Tooltips/>
    <ToastList/>
    <ConfirmDialog/>
  </main>
}
