import icons { Icon }
import ./river
import ./room { Steady }
import ./scene
import ./sweep
import ./words

pub view Sliders() {
  <section aria-label="Sliders">
    <div class="slider">
      <label for="sweeping"><Icon name={icons.brush}/>"Sweeping"</label>
      <span class="setting">
        <Steady text={words.sweeping(scene.minutes)} others={words.all_sweeps}/>
      </span>
      <input
        id="sweeping"
        type="range"
        min="0"
        max={sweep.longest}
        aria-valuetext={words.sweeping(scene.minutes)}
        value={scene.minutes}
        on.input={scene.sweep_for(value)}
      />
      <small>"How long the brushes mix the sand."</small>
    </div>
    <div class="slider">
      <label for="rains"><Icon name={icons.cloud_rain}/>"Rains"</label>
      <span class="setting"><Steady text={words.rains(scene.rain)} others={words.all_rains}/></span>
      <input
        id="rains"
        type="range"
        min="0"
        max={river.heaviest_rain}
        aria-valuetext={words.rains(scene.rain)}
        value={scene.rain}
        on.input={scene.set_rain(value)}
      />
      <small>"Heavier rains take more to the sea, sooner."</small>
    </div>
    <div class="slider">
      <label for="years"><Icon name={icons.hourglass}/>"Years"</label>
      <span class="setting"><Steady text={words.time(scene.week)} others={words.all_times}/></span>
      <input
        id="years"
        type="range"
        min="0"
        max={river.last_week}
        step={scene.weeks_in_a_season}
        aria-valuetext={words.time(scene.week)}
        value={scene.week}
        on.input={scene.go_to(value)}
      />
      <small>"Slide back, and every grain retraces its journey."</small>
    </div>
    <button class="play" on.click={if scene.play.running { scene.pause() } else { scene.play() }}>
      if scene.play.running {
        <Icon name={icons.pause}/>"Pause"
      } else if scene.week == river.last_week {
        <Icon name={icons.rotate_ccw}/>"Replay"
      } else {
        <Icon name={icons.play}/>"Play"
      }
    </button>
  </section>
}
