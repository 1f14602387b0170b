// A horse and its rider, standing on the origin and facing right.
import ./cast { Rider }

const body = "M-38 -54 Q-30 -63 -14 -58 Q0 -54 12 -59 Q20 -80 38 -83 L41 -91 L45 -81 Q53 -74 62 -60"
  + " Q62 -52 55 -54 Q46 -57 41 -63 Q36 -56 36 -46 Q34 -31 18 -30 Q0 -27 -18 -33"
  + " Q-44 -30 -38 -54 Z"

const mane = "M40 -83 Q30 -91 24 -83 Q15 -83 15 -75 Q7 -72 9 -65 Q4 -61 10 -57 Q22 -74 40 -83 Z"
const tail = "M-37 -55 Q-56 -62 -55 -40 Q-54 -26 -61 -18 Q-44 -21 -45 -40 Q-45 -50 -38 -49 Z"
const foreleg = "M-7 -4 L-3 19 L-3 34 L-4 40 H6 L2 33 L3 19 L7 -4"
const hindleg = "M-9 -6 Q-6 8 -11 18 L-8 34 L-9 40 H1 L-3 33 L-4 20 Q10 8 10 -6"

pub view Horse(rider: Rider, is_galloping: Bool) {
  <g class="horse" class.galloping={is_galloping}>
    <g class="dust"><circle cx="-50" cy="-6" r="6"/><circle cx="-64" cy="-9" r="4"/></g>
    <path class="tail" d={tail} fill={rider.mane}/>
    // As on the Bayeux Tapestry, the far legs are sewn in another color.
    <g class="far" fill={rider.mane} transform="translate(-7 0)"><Legs hind_x={-13}/></g>
    <g fill={rider.coat}><Legs hind_x={-29}/></g>
    <path d={body} fill={rider.coat}/>
    <path d={body} fill="url(#stitches)"/>
    <path d={mane} fill={rider.mane}/>
    <circle class="eye" cx="47" cy="-72" r="1.7"/>
    <path d="M-17 -59 Q-2 -53 11 -59 L12 -39 Q-2 -34 -17 -39 Z" fill={rider.mane}/>
    <path class="reins" d="M57 -67 L52 -56 Q30 -56 16 -70"/>
    <Figure rider={rider}/>
  </g>
}

view Legs(hind_x: Int) {
  <g transform="translate({hind_x} -40)"><path class="leg hind" d={hindleg}/></g>
  <g transform="translate(25 -40)"><path class="leg fore" d={foreleg}/></g>
}

view Figure(rider: Rider) {
  <path class="pole" d="M16 -50 V-116"/>
  <path class="boot" d="M-4 -60 L9 -50 L6 -31 L13 -26 H0 L1 -47 L-8 -53 Z"/>
  <path d="M-7 -85 H6 L8 -64 L11 -53 Q-2 -49 -12 -56 Z" fill={rider.tunic}/>
  <path d="M-3 -81 Q-1 -66 14 -68 V-73 Q5 -73 3 -82" fill={rider.tunic}/>
  <circle class="skin" cx="16" cy="-71" r="3"/>
  <circle class="skin" cy="-92" r="7.5"/>
  <circle class="eye" cx="3" cy="-92" r="1.1"/>
  <path d={rider.hat.path} fill={rider.mane}/>
}
