// The field where the house meets, and divides.
import ./banner { Flag }
import ./cast
import ./formation
import ./horse { Horse }
import ./house { Banner, House, Seat, rider_count }
import ./scene { Scene }
import ./scenery { height, width }
import ./wording { signed }

// Even the slowest horse has arrived by then.
pub const division_time = 1600ms

pub view Field(house: House, scene: Scene, inscription: Str, is_won: Bool) {
  live votes = scene.division().map(motion => house.votes(motion.law, motion.word))
  live ayes = scene.counted().map(motion => house.ayes(motion.law, motion.word))

  <svg
    class.parted={@votes is not none}
    viewBox="0 0 {width} {height}"
    role="group"
    aria-label="The nine riders"
  >
    <scenery.Cloth/>
    <g class="backdrop"><scenery.Camps/></g>
    <g class="noes">
      <Side name="NOES" label_x={90} count={@ayes.map(ayes => rider_count - ayes)}/>
    </g>
    <g class="ayes" transform="translate({width / 2} 0)">
      <Side name="AYES" label_x={390} count={@ayes}/>
    </g>
    <path class="divide" d="M{width / 2} 84 V{height - 30}"/>
    <text class="inscription" x={width / 2} y="63">{inscription}</text>
    for seat, banner in house.banners key seat {
      x = if @votes is some(votes) {
        formation.voting_x(seat, votes)
      } else {
        formation.resting_x(seat)
      }
      <Member seat={seat} banner={banner} scene={scene} x={x} is_startled={is_won}/>
    }
    if is_won { <scenery.Confetti/> }
  </svg>
}

view Side(name: Str, label_x: Int, count: Int?) {
  <rect class="tint" y="25" width={width / 2} height={height - 50}/>
  <text class="side" x={label_x} y="65">
    if count is some(votes) { "{name} {votes}" } else { {name} }
  </text>
}

// A CSS transition carries the rider to `x`, and the horse's legs move for as long as that takes.
view Member(seat: Seat, banner: Banner, scene: Scene, x: Int, is_startled: Bool) {
  live rider = cast.rider_in(seat)
  live ride_time = division_time - 60ms * (1 + seat * 4 % rider_count)
  var last_x = x
  var faces_left = x > width * 3 / 5
  var is_galloping = false

  task gallop {
    restart on x

    if x == @last_x { return }
    @faces_left = x < @last_x
    @last_x = x
    @is_galloping = true
    await sleep(@ride_time)
    @is_galloping = false
  }

  <g
    class="member"
    class.startled={is_startled}
    role="img"
    aria-label="{@rider.called} {wording.tastes(banner)}"
    style.transform="translate({x}px, {formation.ground_y(seat)}px)"
    style.transition-duration="{@ride_time.ms()}ms"
    style.--offbeat="{seat * -47}ms"
  >
    <path
      class="turf"
      class.left-behind={@is_galloping}
      d="M-50 1 q10 -7 20 0 q10 -7 20 0 q10 -7 20 0 q10 -7 20 0 q10 -7 20 0"
    />
    <g class="mount" class.leftward={@faces_left}>
      <Horse rider={@rider} is_galloping={@is_galloping}/>
    </g>
    <g transform="translate(0 -162)">
      <g class="standard"><Flag banner={banner} swap={scene.draft()?.swap()}/></g>
    </g>
    if is_startled {
      <text class="alarm" x={if @faces_left { 44 } else { -44 }} y="-70">
        "?!"
      </text>
    }
    <text class="caption" y="16">
      {@rider.called}
      if scene.counted() is some(motion) {
        <tspan class={if banner.votes_aye(motion.law, motion.word) { "gain" } else { "no-gain" }}>
          " {signed(banner.score(motion.law))} → {signed(banner.score(motion.word))}"
        </tspan>
      }
    </text>
  </g>
}
