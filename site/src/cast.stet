// Who the riders are. They keep their seats from one session to the next, and change their banners.
import ./house { Seat }

pub table Hat | path: Literal {
  helmet      | "M-9 -94 Q-7 -104 0 -109 Q7 -104 9 -94 H7.5 V-88 H5.5 V-94 Z"
  crown       | "M-8 -96 L-10 -107 L-4.5 -101 L0 -108 L4.5 -101 L10 -107 L8 -96 Z"
  mitre       | "M-7 -96 L-10 -103 L-4 -110 L0 -104 L4 -110 L10 -103 L7 -96 Z"
  steeple     | "M6 -98 L-22 -108 Q-30 -98 -26 -84 Q-22 -94 -21 -105 L-8 -88 Q-4 -97 6 -98 Z"
  cap         | "M-11 -94 L-5 -105 L-18 -109 Q-6 -111 -2 -104 L15 -96 Z"
}

pub table Rider | called: Str | hat: Hat | tunic: Literal | coat: Literal | mane: Literal {
  odo           | "Odo"       | :mitre   | "#a63d2a"      | "#d5a03f"     | "#35566b"
  maud          | "Maud"      | :crown   | "#35566b"      | "#b65c38"     | "#e3c071"
  wulf          | "Wulf"      | :helmet  | "#d5a03f"      | "#4a6f80"     | "#b65c38"
  edith         | "Edith"     | :steeple | "#5f7d4f"      | "#f8f0dc"     | "#a63d2a"
  hugh          | "Hugh"      | :cap     | "#a63d2a"      | "#7f9468"     | "#30384a"
  sybil         | "Sybil"     | :helmet  | "#7a4a6b"      | "#d5a03f"     | "#a63d2a"
  drogo         | "Drogo"     | :helmet  | "#5f7d4f"      | "#8a5537"     | "#e3c071"
  agnes         | "Agnes"     | :steeple | "#a63d2a"      | "#464f63"     | "#d5a03f"
  piers         | "Piers"     | :cap     | "#35566b"      | "#c98560"     | "#5f7d4f"
}

pub fn rider_in(seat: Seat) -> Rider { Rider.all[seat] }
