// Changes a fund's matches. Statements, trades and events keep the codes that they came with, and
// are put under one code for each security only as they're compared.
part of fund

// The custodian's lines, and then the manager's.
pub fn Fund.lines(self) -> List<Line> {
  (@month.custodian?.lines else []) + (@month.manager?.lines else [])
}

// The matches, each headed by the code that its holding is shown under.
pub fn Fund.naming(self) -> Matches {
  claim every a: Text {
    every b: Text { result.are_one(a, b) == @matches.are_one(a, b) }
  }

  // That's the manager's code, or the custodian's if the manager has no line.
  claim every line in @lines() { @lines().any(it => it.code == result.head(line.code)) }
  claim if @month.manager is some(listed) {
    every line in listed.lines { listed.lines.any(it => it.code == result.head(line.code)) }
  }

  @matches.headed_by(@lines().map(line => line.code))
}

// The trades and events that count, under the codes that their holdings are shown under.
pub fn Fund.counted(self) -> Activity { @activity.under(@naming()) }

// Returns what the matches would be with these pairs. They're judged together, since two records of
// a merger agree only once both of its companies are matched.
pub fn Fund.matches_with(self, pairs: [Pair]) -> Matches {
  claim if succeeds {
    every pair in pairs { result.are_one(pair.0, pair.1) }
  }

  claim if succeeds {
    every a: Text {
      every b: Text { not @matches.are_one(a, b) or result.are_one(a, b) }
    }
  }

  var matches = copy @matches
  for (a, b) in pairs { matches.join(a, b) }
  if @activity.new_clash(@matches, matches) is some(clash) { fail clash }
  matches
}

pub fn Fund.join(edit self, pairs: [Pair]) fails Clash {
  // The pairs are matched whole or not at all, and nothing that's been loaded or filed is touched.
  claim if fails { identical(self, old self) }
  claim if succeeds {
    every pair in pairs { @matches.are_one(pair.0, pair.1) }
  }

  claim identical(self, Fund { ..old self, matches: @matches })

  @matches = @matches_with(pairs)
}

pub fn Fund.take_out(edit self, code: Text) {
  claim every a: Text {
    every b: Text {
      @matches.are_one(a, b)
        == (a == b or (a != code and b != code and (old @matches).are_one(a, b)))
    }
  }

  claim identical(self, Fund { ..old self, matches: @matches })

  @matches.take_out(code)
}
