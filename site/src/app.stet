// The page.
import ./ui/plain { Plain }

view Page() {
  <main class="dark">
    <Plain/>
  </main>
}
