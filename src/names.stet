// The names of waypoints, regions and airways. They're read in either case, and kept in capitals.

// The word for a direct hop, which nothing else may be called.
pub const direct = "DCT"

// Identifies one waypoint. Waypoints may share a name, but not within a region.
pub data Ident { name: Text, region: Text }

// A waypoint as a route names it. Without a region, it may fit several.
pub data Reference { name: Text, region: Text? }

// Whether the waypoint has the name that's written, and the region if there is one.
pub spec fn Reference.fits(self, ident: Ident) -> Bool {
  ident.name == @name and (@region is none or @region == ident.region)
}

pub spec fn are_distinct(idents: [Ident]) -> Bool {
  every j in 0..idents.size {
    every i in 0..j { idents[i] != idents[j] }
  }
}

pub fn parse_name(word: Str) -> Text? {
  if word.is_empty() or not word.bytes.all(c => c.is_letter() or c.is_digit()) { return none }
  name = word.upper_ascii()
  if name == direct { none } else { name }
}

// Reads NAME or NAME.REGION.
pub fn Reference.parse(word: Str) -> Reference? {
  (before, after) = word.cut('.')
  name = try parse_name(before)
  region = after else return Reference { name, region: none }
  Reference { name, region: try parse_name(region) }
}

// Reads NAME.REGION.
pub fn Ident.parse(word: Str) -> Ident? {
  reference = try Reference.parse(word)
  Ident { name: reference.name, region: try reference.region }
}

pub Ident is Shown {
  fn text(self) -> Text { "{@name}.{@region}" }
}

pub Reference is Shown {
  fn text(self) -> Text {
    if @region is some(region) { "{@name}.{region}" } else { @name }
  }
}

expect Reference.parse("alpha") == Reference { name: "ALPHA", region: none }
expect Reference.parse(each("", ".EG", "ALPHA.", "A.B.C", "AL-PHA", "É", "dct")) is none
expect Ident.parse("Alpha.k2") == Ident { name: "ALPHA", region: "K2" }
expect Ident.parse("ALPHA") is none
