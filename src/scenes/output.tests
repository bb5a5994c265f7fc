// What a node prints, as a reader of README.md would take it.
import addr { Endpoint }
import json { Json }
import ../position { Position }

// A round of registrations, or a search.
pub data Line is Json {
  advertise: Text?,
  accepted: Int?,
  search: Text?,
  advertisers: List<Endpoint>?,
  first_found_us: Int?,
  rounds: Int?,
  asked: Int?,
  throttled: Int,
  silent: Int,
  radius: Int,
  pages: Int?,
  enough_us: Int?,
  ended: Text?,
}

pub fn lines_of(printed: Str) -> List<Line> {
  // A field that has no value is left out.
  expect not printed.contains(":null")
  printed.lines().map(text => json.decode<Line>(text))
}

pub fn radii(lines: [Line]) -> List<Int> { lines.map(line => line.radius) }

// A search's advertisers, in the order that pages list them.
pub fn Line.found(self) -> List<Endpoint> {
  (@advertisers else panic("it's not a search")).sorted_by(Position.of)
}

pub fn Line.counts(self) -> (Int?, Int?, Int?) { (@rounds, @asked, @pages) }

// Whether one of a search's times is too short to have included a wait for a silent node.
pub fn is_fast(micros: Int?) -> Bool { (micros else panic("the line has no such time")) < 100_000 }
