import ./circle { Circle }
import ./scene
import ./sweep

view Page() {
  <main class="dark">
    <h1>"Where the Sand Goes"</h1>
    <Circle/>
    <input
      type="range"
      aria-label="Sweeping"
      min="0"
      max={sweep.longest}
      value={scene.minutes}
      on.input={scene.sweep_for(value)}
    />
  </main>
}
