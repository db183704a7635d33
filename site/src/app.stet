// Palace of Light Wells: build a Cretan palace, and watch it map its own daylight.
import icons { Icon }
import widgets/toasts
import ./herald { Herald }
import ./keys
import ./masthead { Masthead }
import ./stage { Stage }
import ./workbench { Workbench }

view Page() {
  <main class="light" on.keydown={keys.press(event)}>
    <Masthead/>
    <Herald/>
    <Stage/>
    <Workbench/>
    <toasts.ToastList>
      view icon(kind) {
        <Icon name={if kind == :error { icons.triangle_alert } else { icons.sailboat }}/>
      }
    </toasts.ToastList>
  </main>
}
