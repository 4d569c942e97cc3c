// The service's marking scheme says which alphabet each kind of mark is drawn from.
import json { Json }
import ./marks { Alphabet }
import ./records { Side }

pub table Kind | label: Str      | usual: Alphabet {
  station      | "Stations"      | :initials
  home_round   | "Home rounds"   | :letters
  home         | "Homes"         | :numbers
  office_round | "Office rounds" | :numbers
  office       | "Offices"       | :initials
  tin          | "Tin numbers"   | :numbers
}

pub fn Kind.of_round(side: Side) -> Kind {
  if side is :home { :home_round } else { :office_round }
}

pub fn Kind.of_door(side: Side) -> Kind {
  if side is :home { :home } else { :office }
}

pub data Scheme is Json { chosen: Map<Kind, Alphabet> = Map() }

pub fn Scheme.alphabet(self, kind: Kind) -> Alphabet { @chosen.get(kind) else kind.usual }
