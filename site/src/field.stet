// The field where the house meets.
import ./banner { Flag }
import ./cast
import ./formation
import ./horse { Horse }
import ./house { Banner, House, Seat }
import ./scenery
import ./wording

pub view Field(house: House) {
  <svg viewBox="0 0 {scenery.width} {scenery.height}" role="group" aria-label="The nine riders">
    <scenery.Cloth/>
    <scenery.Camps/>
    for seat, banner in house.banners key seat {
      <Member seat={seat} banner={banner} x={formation.resting_x(seat)}/>
    }
  </svg>
}

view Member(seat: Seat, banner: Banner, x: Int) {
  live rider = cast.rider_in(seat)

  <g
    class="member"
    role="img"
    aria-label="{@rider.called} {wording.tastes(banner)}"
    style.transform="translate({x}px, {formation.ground_y(seat)}px)"
  >
    <path
      class="turf"
      d="M-60 2 q10 -7 20 0 q10 -7 20 0 q10 -7 20 0 q10 -7 20 0 q10 -7 20 0 q10 -7 20 0"
    />
    <g transform="scale(0.92)"><Horse rider={@rider} is_galloping={false}/></g>
    <g transform="translate(0 -162)"><Flag banner={banner}/></g>
    <text class="caption" y="16">{@rider.called}</text>
  </g>
}
