// A rider's banner, which has the loved letters above and the loathed ones below.
import ./house { Banner, points }
import ./sitting { Swap }
import ./wording { signed }

// The origin is the middle of the top edge. The two letters of `swap` are picked out.
pub view Flag(banner: Banner, swap: Swap?) {
  <g class="flag" class.consulted={swap is not none}>
    <path class="loved-cloth" d="M-69 0 H69 V29 H-69 Z"/>
    <path class="loathed-cloth" d="M-69 29 H69 V64 L46 58 H-46 L-69 64 Z"/>
    <path class="crossbar" d="M-72 0 H72"/>
    for position, letter in banner.letters key position {
      <g
        class="letter"
        class.inserted={swap?.inserted == letter}
        class.struck={swap?.struck == letter}
        class.loathed={points[position] < 0}
        transform="translate({position % 3 * 44 - 44} {position / 3 * 28 + 15})"
      >
        <rect x="-22" y="-12" width="44" height="25" rx="3"/>
        if swap?.struck == letter { <path class="stroke" d="M-18 9 L2 -8"/> }
        <text class="initial" x="-8" y="8">"{Char(letter)}"</text>
        <text class="points" x="12" y="6">{signed(points[position])}</text>
      </g>
    }
  </g>
}
