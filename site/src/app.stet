// The page: the plain, with the controls below it.
import widgets/dialog { ConfirmDialog }
import widgets/shortcuts { Listener }
import widgets/toasts { ToastList }
import widgets/tooltips { Tooltips }
import ./ui/commands
import ./ui/controls { Controls }
import ./ui/masthead { Masthead }
import ./ui/plain { Plain }

view Page() {
  var listener = Listener()

  <main
    class="dark"
    on.keydown={if @listener.press(event, commands.all) is some(action) { commands.run(action) }}
  >
    <Masthead/>
    <Plain/>
    <Controls/>
    <Tooltips/>
    <ToastList/>
    <ConfirmDialog/>
  </main>
}
