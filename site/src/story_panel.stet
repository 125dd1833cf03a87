// The buttons that say how much sand to follow, and the story of what's followed.
import ./following
import ./group { Amount }
import ./room { Steady }
import ./scene
import ./story

fn offer(size: Amount) -> Text { "Follow a {size.name}" }

pub view StoryPanel() {
  live ending = group.ending(following.member_spots, scene.journeys)
  live unswept = group.ending(group.spots_on(scene.original, following.members), scene.journeys)
  live told: Text = if following.has_group {
    comparison = if scene.minutes > 0 { some(@unswept) } else { none }
    story.tell_ending(following.amount, @ending, comparison)
  } else if (following.grain, following.spot) is (some(followed), some(start)) {
    story.tell(followed.color, scene.journeys[start], scene.week)
  } else {
    story.invitation
  }

  <div class="story">
    <div class="controls">
      <div class="segmented" role="group" aria-label="How much sand to follow">
        for choice in Amount.all {
          <button
            class="small"
            aria-pressed={following.amount == choice}
            on.click={following.choose(choice)}
          >
            {choice.label}
          </button>
        }
      </div>
      <button
        class="small"
        on.click={if following.grain is none { following.follow_any() } else { following.let_go() }}
      >
        <Steady
          text={if following.grain is none { offer(following.amount) } else { "Let it go" }}
          others={Amount.all.map(offer)}
        />
      </button>
    </div>
    <p role="status"><Steady text={@told} others={story.longest}/></p>
  </div>
}
