// The page.
import widgets/toasts { ToastList }
import widgets/tooltips { Tooltips }
import ./ui/controls { Controls }
import ./ui/plain { Plain }

view Page() {
  <main class="dark">
    <Plain/>
    <Controls/>
    <Tooltips/>
    <ToastList/>
  </main>
}
