test plain_form {
  "PT-101"             => "pt101"
  "pt_101\u{a0}"       => "pt101"
  "\u{200b}P T–1.01\t" => "pt101"
  "PT-1O1"             => "pt1o1"
  "DRÜCK 2"            => "drück2"
  "Датчик №٣"          => "датчик٣"
  "圧力・１"           => "圧力１"
  "ΑΤΜΟΣ"              => "ατμοσ"
  "ατμος"              => "ατμοσ"
  "Ω²"                 => "ω"
  "e\u{301}"           => "e"
  "#?"                 => ""
}

test looks_like_column {
  "Allowed Dip", "allowed_dip"   => true
  "tolerance (%)", "tolerance"   => true
  "toleran", "tolerance"         => true
  "tölérance", "tolerance"       => true
  "tolreance", "tolerance"       => true
  "otlreance", "tolerance"       => false
  "tolera", "tolerance"          => false
  "tolerence (bar)", "tolerance" => false
  "max tolerance", "tolerance"   => false
  "clearance", "tolerance"       => false
  "", "tolerance"                => false
}
