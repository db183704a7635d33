// Palace of Light Wells: build a Cretan palace, and watch it map its own daylight.
import ./stage { Stage }

view Page() {
  <main class="light">
    <header><h1>"Palace of Light Wells"</h1></header>
    <Stage/>
  </main>
}
