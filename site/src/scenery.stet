// The tapestry that the riders are sewn on.

// style.css repeats these, as --field-wide and --field-tall.
pub const width = 960
pub const height = 688

pub view Cloth() {
  <defs>
    <pattern id="weave" width="5" height="5" patternUnits="userSpaceOnUse">
      <path class="weave" d="M0 1 H5 M1 0 V5"/>
    </pattern>
    <pattern id="stitches" width="4" height="4" patternUnits="userSpaceOnUse">
      <path class="stitch" d="M0 4 L4 0"/>
    </pattern>
    <pattern id="hem" width="120" height="24" patternUnits="userSpaceOnUse">
      <path class="madder" d="M2 22 L14 2 H20 L8 22 Z M72 22 L60 2 H66 L78 22 Z"/>
      <path class="woad" d="M11 22 L23 2 H26 L14 22 Z M66 22 L54 2 H57 L69 22 Z"/>
      <path
        class="sage"
        d="M40 21 Q26 16 29 9 Q37 10 40 17 Q34 8 40 3 Q46 8 40 17 Q43 10 51 9 Q54 16 40 21"
      />
      <path class="shoe" d="M95 6 C88 21 112 21 105 6"/>
    </pattern>
  </defs>
  <rect class="linen" width={width} height={height}/>
  <rect fill="url(#weave)" width={width} height={height}/>
  for top in [0, height - 24] {
    <g transform="translate(0 {top})">
      <rect fill="url(#hem)" width={width} height="24"/>
      <path class="seam" d="M0 0 H{width} M0 24 H{width}"/>
    </g>
  }
}

// Each side of the vote has a tent between two trees.
pub view Camps() {
  <g class="camps">
    <g class="madder" transform="translate(95 440)"><Tent/></g>
    <g class="sage" transform="translate(865 440)"><Tent/></g>
    for i, (x, y) in [(70, 260), (870, 260), (80, 630), (880, 630)] key i {
      <g transform="translate({x} {y})"><Tree/></g>
    }
  </g>
}

view Tent() {
  <path class="canvas" d="M-52 -70 L-60 0 H60 L52 -70 Z"/>
  <path d="M-40 -70 L-46 0 H-30 L-26 -70 Z M40 -70 L46 0 H30 L26 -70 Z"/>
  <path class="doorway" d="M0 -62 Q-4 -24 -19 0 H19 Q4 -24 0 -62 Z"/>
  <path d="M0 -124 Q-22 -90 -60 -72 q10 18 20 0 q10 18 20 0 q10 18 20 0 q10 18 20 0 q10 18 20 0 q10 18 20 0 Q22 -90 0 -124 Z"/>
  <path class="canvas" d="M0 -124 L-20 -72 q10 18 20 0 q10 18 20 0 Z"/>
  <path d="M0 -124 V-150 L30 -143 L0 -136"/>
}

view Tree() {
  <path
    class="trunk"
    d="M-8 0 C14 -30 -16 -50 4 -70 S30 -76 28 -92 M8 0 C-14 -30 16 -50 -4 -70 S-30 -76 -28 -92 M0 -66 V-104"
  />
  for i, (x, y, lean) in [(-28, -90, -25), (0, -102, 0), (28, -90, 25)] key i {
    <path
      class={if lean == 0 { "ochre" } else { "sage" }}
      transform="translate({x} {y}) rotate({lean})"
      d="M0 0 Q-20 -4 -15 -20 Q-8 -18 -6 -14 Q-9 -28 0 -36 Q9 -28 6 -14 Q8 -18 15 -20 Q20 -4 0 0 Z"
    />
  }
}

// The odd multipliers scatter the scraps without any random numbers.
pub view Confetti() {
  <g class="confetti">
    for i in 0..70 {
      <g transform="translate({i * 277 % width} -20)">
        <path d="M-7 -8 H7 L0 10 Z" style.animation-delay="{i * 389 % 1500}ms"/>
      </g>
    }
  </g>
}
