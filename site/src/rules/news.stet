// What the trustees are told of the matches, since a wrong one could hide missing shares.
import ./matches { Matches, Pair }
import ./suggestions { fitting_keys }

// `name` is empty if no statement gives one.
pub data Named { code: Text, name: Text }

pub data Link { first: Named, second: Named }

// `by_code` counts the new matches that fit by code, and `made` has every other. In `taken_out`,
// the first code was taken out of the second's holding.
pub data News { by_code: Int = 0, made: List<Link> = [], taken_out: List<Link> = [] }

pub fn link(pair: Pair, names: Map<Text, Text>) -> Link {
  Link {
    first: Named { code: pair.0, name: names.get(pair.0) else "" },
    second: Named { code: pair.1, name: names.get(pair.1) else "" },
  }
}

// `before` has the matches as they were when last month was closed, and `codes` those that are in
// the statements, trades and events.
pub fn news_of(
  before: Matches,
  now: Matches,
  taken_out: [Link],
  codes: [Text],
  names: Map<Text, Text>,
) -> News {
  // Each new pair is either counted or listed.
  claim result.by_code == new_pairs(before, now, codes).0.size
  claim result.made.map(it => (it.first.code, it.second.code)) == new_pairs(before, now, codes).1

  // Each code that's taken out is reported, unless it has been put back.
  claim result.taken_out == taken_out.filter(it => not now.are_one(it.first.code, it.second.code))

  (fitting, others) = new_pairs(before, now, codes)
  News {
    by_code: fitting.size,
    made: others.map(pair => link(pair, names)),
    taken_out: taken_out.filter(it => not now.are_one(it.first.code, it.second.code)),
  }
}

// Returns enough pairs to get from last month's matches to today's: first those that fit by code,
// and then the others. They aren't the pairs that she entered, since the code in the middle of two
// may have been taken out.
fn new_pairs(before: Matches, now: Matches, codes: [Text]) -> (List<Pair>, List<Pair>) {
  // No match goes untold. Each follows from those that have stood since last month, and these
  // pairs.
  claim every known: Matches {
    if knows_both(known, before, now)
        and result.0.all(pair => known.are_one(pair.0, pair.1))
        and result.1.all(pair => known.are_one(pair.0, pair.1)) {
      now.is_within(known)
    }
  }

  keys = fitting_keys(codes + now.codes())

  // A pair is named by its holding's code, and by another that's in use if there is one.
  matched = now.others().keys() + codes.filter(code => now.has(code)) + now.codes()
  var told = Matches()
  _ = told.join_alike(matched, code => (Text(now.head(code)), Text(before.head(code))))
  prove every known: Matches { not knows_both(known, before, now) or told.is_within(known) }
  fitting = told.join_alike(matched, code => (Text(now.head(code)), Text(try keys.get(code))))
  others = told.join_alike(matched, code => Text(now.head(code)))
  prove every code: Text {
    now.head(code) == code or (matched.has(code) and matched.has(now.head(code)))
  }

  prove every code: Text { told.are_one(code, now.head(code)) }
  (fitting, others)
}

spec fn knows_both(known: Matches, before: Matches, now: Matches) -> Bool {
  every a: Text {
    every b: Text {
      known.are_one(a, b) or not (before.are_one(a, b) and now.are_one(a, b))
    }
  }
}
