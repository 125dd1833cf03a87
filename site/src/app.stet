import ./circle { Circle }
import ./sliders { Sliders }
import ./story_panel { StoryPanel }
import ./transit_map { TransitMap }
import ./viewer { Viewer }

view Page() {
  <main class="dark">
    <header>
      <h1>"Where the Sand Goes"</h1>
      <p>
        "Monks in Bhutan sweep up a finished sand mandala and pour it into a river. "
        "Follow the grains, and touch any stop to see them drawn back where they first lay. "
        <em>"This pattern and this route are imagined."</em>
      </p>
    </header>
    <div class="stage">
      <Circle/>
      <TransitMap/>
      <StoryPanel/>
      <Viewer/>
    </div>
    <Sliders/>
  </main>
}
