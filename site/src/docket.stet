// Every session has a number. The first twelve are written out, and the rest are made from theirs.
import time
import ./election
import ./house { House }
import ./session { Session }
import ./words { Word }

// There's room for a date, such as 20270108.
pub type Number = Int where 1 <= it <= 99_999_999

const spare_motions = 3

// These houses came from `election.elect`. They were picked so that later ones have more dead ends.
// A few of the Coinage and Postal banners were then altered, so that no majority is needed twice.
pub table Bill | title: Str         | start: Word | goal: Word | banners: Str {
  leisure      | "The Leisure Bill" | "WORK"      | "PLAY"     | "KIFCOD ILOPKA OPCNGI PCOENA OYCKAE MCKLPO WAPSOY XCHOYP AORPIC"
  alchemy      | "The Alchemy Bill" | "LEAD"      | "GOLD"     | "LMOKGD RPAEGD BSDLAO NAGRSD XDGAYO YLOFGS DAMOEL WULAOY ADTOLE"
  cellar       | "The Cellar Bill"  | "MILK"      | "WINE"     | "MLIWGK CWKLIE KNLMIA CSNEKW MWDKON KWMIEL KBNMYS LIWSEK EKOQIW"
  hearth       | "The Hearth Bill"  | "COLD"      | "WARM"     | "CWEDOR LAMHCR SODLWC WLAERM OIWLDA CRKODW DOWEML CRODLW LDREOM"
  truce        | "The Truce Bill"   | "HATE"      | "LOVE"     | "TSLHMV PDOTUL TLPOVA DROTEL PVADYO OHIVLD VHCDON DEOTRL ADMGPE"
  stable       | "The Stable Bill"  | "FOAL"      | "MARE"     | "OMWAKN FEMAOR OLRMAF ATOREF GAFOMH FJARML UCMAEI OMDLRA FRUEMO"
  coinage      | "The Coinage Bill" | "HEAD"      | "TAIL"     | "ELTHIR ATHEIL PANHLU LDHETV HILTAU LHAETI AEOLHG RDNLHA LDIPST"
  highway      | "The Highway Bill" | "WALK"      | "RIDE"     | "RKDWEI NMELBI BLSARD AEGLRB OIBLRE AOELBM LBEAUV PHMAEB LIEWVR"
  crown        | "The Crown Bill"   | "KING"      | "PAWN"     | "SDAHPN GLPWNS STPGNA KNAWGE RGPNAS NASLBW MIBPKL OSPINW KOANSU"
  schools      | "The Schools Bill" | "FOOL"      | "SAGE"     | "AOGLSP ELASGP LPDCOS LOSDFA OEJSPL BPALYS GLPEAT OSHMAL LPRSOG"
  postal       | "The Postal Bill"  | "SLOW"      | "FAST"     | "LITOCK OUCSWA ASOTFC OTIACS RSOBNE CSAWIF LSWCTO LFHSOT CTOSEA"
  budget       | "The Budget Bill"  | "POOR"      | "RICH"     | "PKTORE IOTCLR EIOLRC OHSEPL FREODC FROELA GLROSC CDLHEI RPCOIE"
}

fn Bill.session(self) -> Session {
  Session.of(House(@banners), @start, @goal, spare_motions)
    else panic("each bill's house is tested")
}

// If a snap session can't be made, a bill stands in for it. No number is known to need that.
pub fn session_for(number: Number, max_attempts: Int = 100) -> Session {
  claim result.allotted == result.chain.size - 1 + 3
  claim terminates

  bill = Bill.all[(number - 1) % Bill.all.size]
  if number <= Bill.all.size { return bill.session() }
  election.snap_session(number, spare_motions, max_attempts) else bill.session()
}

pub fn title_for(number: Number) -> Text { Bill.all.get(number - 1)?.title else "A Snap Session" }

pub fn at_random() -> Number { Bill.all.size + 1 + Random.below(99_000) }

// Every date has eight digits, and the number after one is usually tomorrow's.
pub fn after(number: Number) -> Number {
  claim if number >= 10_000_000 { 13 <= result <= 99_012 } else { result == number + 1 }

  // It never gives away a daily session.
  claim every date: time.Date {
    if date.year > 999 { number_on(date) != result }
  }

  if number >= 10_000_000 { at_random() } else { number + 1 }
}

// Everyone gets the same session on the same date.
pub fn number_on(date: time.Date) -> Number? {
  Number.of(Int(date.year) * 10_000 + Int(date.month) * 100 + date.day)
}
