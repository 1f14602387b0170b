import ./house { House }
import ./session { Session }

// These carry LEAD, LOAD, GOAD, GOLD, each by five votes to four. They also carry READ and LEAP,
// from which there's no way to GOLD, and they defeat HEAD. The counts were worked out separately.
pub const alchemists = House("NLSECG AOMLDY EGLBHO PRLAGB PREMBL QAOLJD CILEGN AOKDGL LABNKS")

// This allots five motions.
pub fn lead_to_gold() -> Session {
  Session.of(alchemists, "LEAD", "GOLD", 2) else panic("the alchemists have a winning chain")
}
