// Palace of Light Wells: build a Cretan palace, and watch it map its own daylight.
import ./masthead { Masthead }
import ./stage { Stage }
import ./workbench { Workbench }

view Page() {
  <main class="light">
    <Masthead/>
    <Stage/>
    <Workbench/>
  </main>
}
