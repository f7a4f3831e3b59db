pub table Racer | label: Str | color: Literal {
  you           | "You"      | "#ffffff"
  emery         | "Emery"    | "#5fe3a1"
  garnet        | "Garnet"   | "#ff6fb5"
  flint         | "Flint"    | "#5cc8ff"
}
