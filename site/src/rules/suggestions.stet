// Looks for codes that may be one security. It only makes suggestions, and the secretary decides.
import unicode
import ./carry { is_blank }
import ./figures { Money, Quantity }
import ./matches { Matches, Pair }
import ./review { Tolerance, allowance_on }
import ./statement { Line }

// A pair by likeness has the manager's code first.
pub data Suggestions { by_code: List<Pair>, by_likeness: List<Pair> }

// `codes` are those in the statements, trades and events.
pub fn suggest(
  codes: [Text],
  manager: [Line],
  custodian: [Line],
  matches: Matches,
  tolerance: Tolerance,
) -> Suggestions {
  keys = fitting_keys(codes + matches.codes())
  var joined = copy matches
  by_code = joined.join_alike(codes, code => copy keys.get(code))
  taken = Set.of(by_code.flat_map(((a, b)) => [Text(matches.head(a)), Text(matches.head(b))]))
  (ours, theirs) = (stated_in(manager, matches), stated_in(custodian, matches))
  by_likeness = sole_partners(
    ours.filter((head, _) => not theirs.has(head) and not taken.has(head)).values(),
    theirs.filter((head, _) => not ours.has(head) and not taken.has(head)).values(),
    tolerance,
  )

  Suggestions { by_code, by_likeness }
}

// Codes that fit each other get the same key. One that fits two of the ISINs among them gets none.
pub fn fitting_keys(codes: [Text]) -> Map<Text, Text> {
  var isins = Map<Text, Set<Text>>()
  for code in codes {
    bare = without_zeros(code)
    if middle_of(bare) is some(middle) { isins.get_or_insert(middle, Set()).add(bare) }
  }

  var keys = Map<Text, Text>()
  for code in codes {
    bare = without_zeros(code)
    middle = middle_of(bare)
    if (isins.get(middle else bare)?.size else 0) < 2 {
      keys[code] = middle else bare
    } else if middle is not none {
      keys[code] = bare
    }
  }

  keys
}

fn without_zeros(code: Str) -> Str { unicode.split_prefix_where(code, c => c == '0').1 }

// An ISIN's middle nine characters, without their leading zeros.
fn middle_of(code: Str) -> Str? {
  if code.char_count() != 12 or not code[code.size - 1].is_digit() { return none }
  if not code.bytes[..2].all(byte => byte is 'A'..='Z') { return none }
  without_zeros(code[2..code.size - 1])
}

// What a statement says of one holding. `name` has only what's compared.
data Stated { code: Text, name: Text = "", quantity: Quantity = 0, value: Money = 0 }

fn stated_in(lines: [Line], matches: Matches) -> Map<Text, Stated> {
  var holdings = Map<Text, Stated>()
  for line in lines {
    if is_blank(line) { continue }
    edit stated = holdings.get_or_insert(matches.head(line.code), Stated { code: line.code })
    stated.code = line.code
    stated.quantity += line.quantity
    stated.value += line.value
    if not line.name.is_empty() { stated.name = plain_name(line.name) }
  }

  holdings
}

fn plain_name(name: Str) -> Text {
  unicode.words(unicode.name_key(name))
    .flat_map(word => unicode.split_where(word, unicode.is_punctuation_or_symbol))
    .join("")
}

// Returns the pairs that are like each other, and like nothing else.
fn sole_partners(ours: [Stated], theirs: [Stated], tolerance: Tolerance) -> List<Pair> {
  var partners = List.filled(theirs.size, 0), found = List<(Text, Int)>()
  for own in ours {
    allowance = allowance_on(own.value, tolerance)
    var count = 0, last = 0
    for at, other in theirs {
      has_figures = own.quantity == other.quantity and (own.value - other.value).abs() <= allowance
      if has_figures or (not own.name.is_empty() and own.name == other.name) {
        partners[at] += 1
        count += 1
        last = at
      }
    }

    if count == 1 { found.push((own.code, last)) }
  }

  found.filter(((_, at)) => partners[at] == 1).map(((code, at)) => (code, theirs[at].code))
}
