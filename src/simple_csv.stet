// A quick reader for a long CSV of numbers, such as decades of hourly winds. It only takes a file
// with no quotes, spaces or mistakes in the cells that it reads. Any other is left to the full
// reader.
import parallel

// Each of these is exact, as is any number of this many digits. So their quotient is the nearest
// F64.
const most_digits = 15
const powers_of_ten: List<F64> = List.filled_by(most_digits + 1, power => F64(10.pow(power)))

const cell_ends = ascii_set(",\r\n\"")

// Each core reads about this many bytes at a time.
const piece_bytes = 1 << 16

// Returns a row for each line, which `make` makes from the numbers in the named columns. Returns
// none if the file isn't simple, or if `make` does.
pub fn read_numbers<n, T: Plain>(
  text: Str,
  names: [Str; n],
  blank: T,
  make: pure fn([F64; n]) -> T?,
) -> List<T>? {
  (header, some(body)) = text.trim_prefix("\u{feff}").cut('\n') else return none
  places = try places_of(header.trim_suffix("\r"), names)

  var pieces = List<[u8]>(), bounds: List<Int> = [0], rest = body.bytes
  while not rest.is_empty() {
    least = min(piece_bytes, rest.size)
    piece = rest.first_items(least + rest[least..].find_or_end('\n') + 1)
    lines = piece.count(byte => byte == '\n') + Int(not piece.ends_with("\n"))
    bounds.push(bounds[pieces.size] + lines)
    pieces.push(piece)
    rest = rest[piece.size..]
  }

  var rows = List.filled(bounds[pieces.size], blank)
  are_simple = parallel.map_parts(edit rows, bounds, (index, edit own) => {
    read_lines<n, T>(pieces[index], places, edit own, numbers => make(numbers))
  })

  if are_simple.has(false) { none } else { rows }
}

inline fn read_lines<n, T: Plain>(
  bytes: [u8],
  places: [Int?],
  edit rows: [T],
  make: fn([F64; n]) -> T?,
) -> Bool {
  var at = 0, numbers = [0.0; n]
  for edit row in rows {
    for column, place in places {
      if column > 0 {
        if bytes.get(at) != ',' { return false }
        at += 1
      }

      if place is some(index) {
        (numbers[index], at) = number_at(bytes, at) else return false
      } else {
        at = end_of_cell(bytes, at)
      }
    }

    if bytes.get(at) == '\r' and bytes.get(at + 1) == '\n' { at += 1 }
    if at < bytes.size and bytes[at] != '\n' { return false }
    row = make(numbers) else return false
    at += 1
  }

  true
}

// Returns, for each column, which of the names it has.
fn places_of(header: Str, names: [Str]) -> List<Int?>? {
  if header.has('"') or header.has('\r') or header.starts_with("\u{feff}") { return none }
  columns = header.split(',').list()
  if columns.any(column => column.trim() != column) or Set.of(columns).size < columns.size {
    return none
  }

  if not names.all(name => columns.has(name)) { return none }
  columns.map(column => names.find(column))
}

fn end_of_cell(bytes: [u8], at: Size) -> Size {
  at + (bytes[at..].find_in(cell_ends) else bytes.size - at)
}

// Returns the number that starts here, and where it ends.
inline fn number_at(bytes: [u8], start: Size) -> (F64, Size)? {
  var at = start, digits = 0, point: Size? = none, value = 0
  while at < bytes.size and digits <= most_digits {
    if bytes[at].is_digit() {
      value = 10 * value + (bytes[at] - '0')
      digits += 1
    } else if bytes[at] == '.' and point is none and digits > 0 {
      point = digits
    } else {
      break
    }

    at += 1
  }

  if digits == 0 or point == digits { return none }
  if digits <= most_digits and (at == bytes.size or cell_ends.has(bytes[at])) {
    return (F64(value) / powers_of_ten[digits - (point else digits)], at)
  }

  end = end_of_cell(bytes, at)
  (try (try bytes[start..end].utf8()).to_float(), end)
}
