// The targets that the scripts upload, and the sightings that they report. A sighting is a
// detection's line without its id.

const grid_side = 1000  // The largest watchlist is a grid of this many targets each way.

pub const night_size = 250_000

// A sighting at the center of `fast_stars`.
pub const center = "61412.25 150 2"

pub fn on_equator(ra: Int) -> Text { "61412 {ra} 0" }

// What to add to a sighting to give it notes of that many bytes.
pub fn notes(size: Int) -> Text { " " + "n".repeat(size) }

// The grid runs from near one pole to near the other. Its closest targets are 2 arcseconds apart.
pub fn grid_place(n: Int) -> Text {
  "{F64(n % grid_side) * 0.36} {F64(n / grid_side) * 0.18 - 89.91}"
}

// Targets named `star-n`, each at `grid_place(n)`. After a million, the places repeat.
pub fn grid(count: Int) -> Text {
  var text = ""
  for n in 0..count {
    text.add("star-{n} {grid_place(n % (grid_side * grid_side))} 1\n")
  }

  text
}

// Targets that all have the same name, of `name_size` letters x, and the same RA, DEC and RADIUS.
pub fn pile(count: Int, name_size: Int, circle: Str) -> Text {
  "{"x".repeat(name_size)} {circle}\n".repeat(count)
}

// A million fast stars, in a field two degrees wide. A search there has to check them all, though
// none of them is ever at its center, RA 150, Dec 2. `first_target` takes the place of one.
pub fn fast_stars(first_target: Str) -> Text {
  var text = "{first_target}\n"
  for n in 1..1_000_000 {
    ra = 149.001 + F64(n % grid_side) * 0.002
    text.add("star-{n} {ra} {1.001 + F64(n / grid_side) * 0.002} 1 100000 0 2016\n")
  }

  text
}
