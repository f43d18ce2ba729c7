// Reads the lines that clients send. README.md describes them.
import ./sky { Declination, RightAscension, Year }

pub const max_line_size = 1024

// What's wrong with a line. The client is told the case's name.
pub type Problem = bad_text | bad_fields | bad_id | bad_date | bad_ra | bad_dec

// `text` is what subscribers are sent: the observatory's own words, from the id on.
pub data Detection { id: Int, year: Year, ra: RightAscension, dec: Declination, text: Text }

// Some of a line is passed on to others, so it can't hold anything that could pass for a line
// break.
fn printable(line: [u8]) -> Str {
  text = line.utf8() else fail Problem.bad_text
  for char in text.chars {
    if char != '\t' and char.is_unsafe_to_print() { fail Problem.bad_text }
  }

  text
}

fn parse_id(word: Str) -> Int? { Int.of(try word.to_u64()) }

fn parse_date(word: Str) -> Year? { sky.year_of_mjd(try word.to_float()) }

fn parse_ra(word: Str) -> RightAscension? { RightAscension.of(try word.to_float()) }

fn parse_dec(word: Str) -> Declination? { Declination.of(try word.to_float()) }

// Reads `ID MJD RA DEC [NOTES]`.
pub fn parse_detection(line: [u8]) -> Detection fails Problem {
  text = printable(line).trim()
  [id, date, ra, dec, ..] = text.words().list() else fail Problem.bad_fields
  Detection {
    id: parse_id(id) else fail Problem.bad_id,
    year: parse_date(date) else fail Problem.bad_date,
    ra: parse_ra(ra) else fail Problem.bad_ra,
    dec: parse_dec(dec) else fail Problem.bad_dec,
    text,
  }
}
