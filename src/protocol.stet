// Reads the lines that clients send. README.md describes them.
import ./sky { Declination, RightAscension, Sighting, Year }
import ./target { Drift, Motion, Radius, Target }

pub const max_line_size = 1024
const max_list_name_size = 32

pub type LookBackCount = Int where 1 <= it <= 200_000

// What's wrong with a line. The client is told the case's name.
pub type Problem =
  | bad_text
  | bad_fields
  | bad_id
  | bad_date
  | bad_ra
  | bad_dec
  | bad_radius
  | bad_drift
  | bad_epoch
  | too_many_targets
  | full

pub type Command = watchlist | look_back(LookBackCount) | lists | drop(Text)

// Why a line isn't a command. The astronomer is told the case's name.
pub type BadCommand = bad_command | bad_count

// Why the broker itself ends an astronomer's connection. She's told the case's name.
pub type Goodbye = bad_position | too_many_lists | too_many_connections | replaced | down

// `text` is what subscribers are sent: the observatory's own words, from the id on.
pub data Detection { id: Int, sighting: Sighting, text: Text }

// Some of a line is passed on to others, so it can't hold anything that could pass for a line
// break.
fn printable(line: [u8]) -> Str {
  text = line.utf8() else fail Problem.bad_text
  for char in text.chars {
    if char != '\t' and char.is_unsafe_to_print() { fail Problem.bad_text }
  }

  text
}

fn number(word: Str, problem: Problem) -> F64 { word.to_float() else fail problem }

fn parse_ra(word: Str) -> RightAscension {
  RightAscension.of(number(word, :bad_ra)) else fail Problem.bad_ra
}

fn parse_dec(word: Str) -> Declination {
  Declination.of(number(word, :bad_dec)) else fail Problem.bad_dec
}

fn parse_drift(word: Str) -> Drift {
  Drift.of(number(word, :bad_drift)) else fail Problem.bad_drift
}

fn parse_id(word: Str) -> Int? { Int.of(try word.to_u64()) }

// Reads `ID MJD RA DEC [NOTES]`.
pub fn parse_detection(line: [u8]) -> Detection fails Problem {
  text = printable(line).trim()
  [id_word, mjd, ra, dec, ..] = text.words().list() else fail Problem.bad_fields
  id = parse_id(id_word) else fail Problem.bad_id
  year = sky.year_of_mjd(number(mjd, :bad_date)) else fail Problem.bad_date
  Detection {
    id,
    sighting: Sighting { place: sky.place(parse_ra(ra), parse_dec(dec)), year },
    text,
  }
}

// Reads `NAME RA DEC RADIUS [PMRA PMDEC EPOCH]`.
pub fn parse_target(line: [u8]) -> Target fails Problem {
  words = printable(line).words().list()
  [name, ra, dec, radius, ..] = words else fail Problem.bad_fields
  Target(
    name,
    parse_ra(ra),
    parse_dec(dec),
    Radius.of(number(radius, :bad_radius)) else fail Problem.bad_radius,
    parse_motion(words[4..]),
  )
}

fn parse_motion(words: [Str]) -> Motion {
  match words {
    [] => target.at_rest
    [east, north, epoch] => Motion {
      east: parse_drift(east),
      north: parse_drift(north),
      epoch: Year.of(number(epoch, :bad_epoch)) else fail Problem.bad_epoch,
    }
    else => fail Problem.bad_fields
  }
}

pub fn is_list_name(word: Str) -> Bool {
  1 <= word.size <= max_list_name_size
    and word.bytes.all(byte => byte is 'a'..='z' | 'A'..='Z' | '0'..='9' | '-' | '_')
}

// Reads a greeting's LAST. One that's too large to hold is still a number, and above any entry's.
pub fn parse_last(word: Str) -> Size? {
  if word.is_empty() or not word.bytes.all(byte => byte.is_digit()) { return none }
  (if parse_id(word) is some(number) { Size.of(number) } else { none }) else Size.largest()
}

// Reads an astronomer's line that's no part of an upload.
pub fn parse_command(line: [u8]) -> Command fails BadCommand {
  match line.utf8_lossy().words().list() {
    ["WATCHLIST"] => :watchlist
    ["LOOKBACK", word] => :look_back(parse_count(word) else fail BadCommand.bad_count)
    ["LISTS"] => :lists
    ["DROP", name] => :drop(name)
    else => fail BadCommand.bad_command
  }
}

fn parse_count(word: Str) -> LookBackCount? { LookBackCount.of(try parse_id(word)) }
