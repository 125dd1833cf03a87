import icons { Icon }
import ./river
import ./room { Steady }
import ./scene
import ./sweep
import ./words

pub view Sliders() {
  <section aria-label="Sliders">
    <Slider
      id="sweeping"
      title="Sweeping"
      icon={icons.brush}
      hint="How long the brushes mix the sand."
      setting={words.sweeping(scene.minutes)}
      all_settings={words.all_sweeps}
      max={sweep.longest}
      value={scene.minutes}
      on.input={scene.sweep_for(value)}
    />
    <Slider
      id="rains"
      title="Rains"
      icon={icons.cloud_rain}
      hint="Heavier rains take more to the sea, sooner."
      setting={words.rains(scene.rain)}
      all_settings={words.all_rains}
      max={river.heaviest_rain}
      value={scene.rain}
      on.input={scene.set_rain(value)}
    />
    <Slider
      id="years"
      title="Years"
      icon={icons.hourglass}
      hint="Slide back, and every grain retraces its journey."
      setting={words.time(scene.week)}
      all_settings={words.all_times}
      max={river.last_week}
      step={scene.weeks_in_a_season}
      value={scene.week}
      on.input={scene.go_to(value)}
    />
    <button class="play" on.click={if scene.play.running { scene.pause() } else { scene.play() }}>
      if scene.play.running {
        <Icon name={icons.pause}/>"Pause"
      } else if scene.week == river.last_week {
        <Icon name={icons.rotate_ccw}/>"Replay"
      } else {
        <Icon name={icons.play}/>"Play"
      }
    </button>
  </section>
}

// `setting` is the slider's value in words. It has room for `all_settings`, so no track ever moves.
view Slider(
  id: HtmlName,
  title: Str,
  icon: icons.Drawing,
  hint: Str,
  setting: Str,
  all_settings: List<Text>,
  ...input,
) {
  <div class="slider">
    <label for={id}><Icon name={icon}/>{title}</label>
    <span class="setting">
      <Steady text={setting} others={all_settings} holds_whole_words={true}/>
    </span>
    <input id={id} type="range" min="0" aria-valuetext={setting} .../>
    <small>{hint}</small>
  </div>
}
