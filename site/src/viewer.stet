// The chosen picture, drawn large.
import icons { Icon }
import ./captions
import ./dots
import ./following
import ./group { Amount }
import ./headings
import ./looking
import ./mandala
import ./marks { Badge, RingAmong, Spotlight }
import ./pattern { heart_edge, petals_edge, star_edge }
import ./picker { GrainPicker }
import ./room { Blank, Room, Steady }
import ./sand { Disc, Glow, Sand }
import ./scene
import ./suggestions { Suggestion, suggestion }
import ./sweep

const lay_label = "Lay all pictures together"
const take_label = "Take the pictures apart"

pub view Viewer() {
  live title = headings.heading(looking.shown_places)
  live at_home = dots.at_home(looking.grains)
  live next = suggestion(looking.sight, looking.place, scene.minutes == sweep.longest)
  live filling = dots.filling_width(looking.grains)
  live members = following.members_at(looking.shown_places)

  <section id="viewer" aria-label="The picture">
    <hgroup>
      <h2><Steady text={@title} others={headings.longest_headings}/></h2>
      <p>
        <Room>
          <Numbers
            grains={looking.grains.size}
            members={@members.size}
            group={if following.has_group { some(following.amount) } else { none }}
          />
          <Numbers
            grains={headings.widest_count}
            members={Amount.handful.size}
            group={:handful}
            is_blank={true}
          />
        </Room>
      </p>
    </hgroup>
    <div class="plate">
      <GrainPicker id="picture" label="The large picture" grains={looking.grains}>
        <Disc label="{@title}: its grains, drawn where they first lay">
          <GuideLines/>
          <Spotlight members={@members} width={34}>
            <Sand dots={@at_home} width={(7 * dots.grain_width + @filling) / 8}/>
          </Spotlight>
          <RingAmong grains={looking.grains} radius={46}/>
        </Disc>
      </GrainPicker>
      <Glow dots={@at_home} width={@filling}/>
    </div>
    <p class="caption" role="status">
      <Steady
        text={captions.caption(looking.sight, sweep.is_patient(scene.minutes))}
        others={captions.every_caption}
      />
    </p>
    <div class="row">
      <button class="primary" on.click={take_up(@next)}>
        <Steady text={@next.label} others={Suggestion.all.map(one => one.label)}/>
      </button>
      <button
        on.click={if looking.is_stacking { looking.take_apart() } else { looking.lay_together() }}
      >
        <Icon name={icons.layers}/>
        <Steady
          text={if looking.is_stacking { take_label } else { lay_label }}
          others={[lay_label, take_label]}
        />
      </button>
    </div>
  </section>
}

// A picture's share of the sand, and how many members it has of a group, if one is followed. A
// blank row only takes up room.
view Numbers(grains: Int, members: Int, group: Amount?, is_blank: Bool = false) {
  live share = headings.share(grains)

  <span class="numbers">
    if is_blank { <Blank text={@share}/> } else { <span class="share">{@share}</span> }
    if group is some(amount) {
      <span><Badge count={members} amount={amount} is_blank={is_blank}/></span>
    }
  </span>
}

// The lines that were ruled on the board before any sand was laid.
view GuideLines() {
  reach = on_board(petals_edge)

  <g class="guides">
    for radius in [heart_edge, star_edge, petals_edge].map(on_board) { <circle r={radius}/> }
    for degrees in [0, 45, 90, 135] {
      <line y1={-reach} y2={reach} transform="rotate({degrees})"/>
    }
  </g>
}

fn on_board(fraction: F64) -> Int { (fraction * F64(mandala.radius)).round().to_int_clamped() }

fn take_up(suggested: Suggestion) {
  match suggested {
    :wait => scene.play()
    :sweep_on => scene.sweep_on()
    :sweep_briefly => scene.sweep_for(scene.brief_sweep)
    :visit_footbridge => looking.visit(:resting(:footbridge))
    :visit_sandbar => looking.visit(:resting(:sandbar))
  }
}
