// The codes that she has said are one security.

pub type Pair = (Text, Text)

// Each matched code has a head, which is the one of its security's codes that stands for them all.
pub type Matches { heads: Map<Text, Text> }
  claim every _, head in @heads { @heads.get(head) == head }

pub fn Matches.new() -> Matches {
  claim every code: Text { result.head(code) == code }

  Matches { heads: Map() }
}

pub fn Matches.has(self, code: Str) -> Bool { @heads.has(code) }

pub fn Matches.head(self, code: Str) -> Str { @heads.get(code) else code }

pub fn Matches.are_one(self, a: Str, b: Str) -> Bool { @head(a) == @head(b) }

// Whether any two codes that are one here are one in the other too.
pub spec fn Matches.is_within(self, other: Matches) -> Bool {
  every code: Text { other.are_one(code, @head(code)) }
}

pub fn Matches.codes(self) -> List<Text> { @heads.keys() }

// Returns another of a security's codes, which is its head if that's not the one given.
pub fn Matches.partner(self, code: Text) -> Text? {
  claim if result is some(other) {
    other != code and @are_one(other, code)
  } else {
    every other: Text { other == code or not @are_one(other, code) }
  }

  if @head(code) != code { return @head(code) }
  @codes().first_where(other => other != code and @head(other) == code)
}

// Returns each head's other codes.
pub fn Matches.others(self) -> Map<Text, List<Text>> {
  claim every code: Text {
    @head(code) == code or (result.get(@head(code)) is some(codes) and codes.has(code))
  }

  var others = Map<Text, List<Text>>()
  for code, head in @heads {
    if code != head { others.get_or_insert(head, []).push(code) }
  }

  others
}

pub fn Matches.join(edit self, a: Text, b: Text) {
  // The two securities become one, and no other is touched.
  claim every code: Text {
    @head(code) == (old self).head(if (old self).are_one(code, b) { a } else { code })
  }

  (kept, lost) = (Text(@head(a)), Text(@head(b)))
  if kept == lost { return }
  if @has(lost) { @heads = handed_over(@heads, lost, kept) }
  @heads[kept] = kept
  @heads[lost] = kept
}

// Joins each code to the first that has the same key, and returns the pairs that weren't one
// already.
pub fn Matches.join_alike<K: Key + Copy + Owned>(
  edit self,
  codes: [Text],
  key_of: pure fn(Text) -> K?,
) -> List<Pair> {
  claim every pair in result { key_of(pair.0) == key_of(pair.1) }
  claim every a in codes {
    every b in codes {
      key_of(a) is none or key_of(a) != key_of(b) or @are_one(a, b)
    }
  }

  // Nothing becomes one but by those pairs.
  claim every other: Matches {
    if (old self).is_within(other) and result.all(pair => other.are_one(pair.0, pair.1)) {
      @is_within(other)
    }
  }

  var firsts = Map<K, Text>(), pairs = List<Pair>()
  for at, code in codes {
    invariant every key, first in firsts { key_of(first) == key }
    invariant every pair in pairs { key_of(pair.0) == key_of(pair.1) }
    invariant every done in codes[..at] {
      if key_of(done) is some(key) { firsts.get(key) is some(first) and @are_one(first, done) }
    }

    invariant every other: Matches {
      if (old self).is_within(other) and pairs.all(pair => other.are_one(pair.0, pair.1)) {
        @is_within(other)
      }
    }

    first = copy firsts.get_or_insert(key_of(code) else continue, code)
    if @are_one(first, code) { continue }
    @join(first, code)
    pairs.push((first, code))
  }

  pairs
}

fn handed_over(take heads: Map<Text, Text>, from: Str, to: Str) -> Map<Text, Text> {
  claim every code: Text {
    if (old heads).get(code) == from {
      result.get(code) == to
    } else {
      result.get(code) == (old heads).get(code)
    }
  }

  for _, edit head in heads {
    if head == from { head = to }
  }

  heads
}

pub fn Matches.take_out(edit self, code: Text) {
  // The code is left by itself, and all the others stay as they were.
  claim every a: Text {
    every b: Text {
      @are_one(a, b) == (a == b or (a != code and b != code and (old self).are_one(a, b)))
    }
  }

  head = Text(@head(code))
  rest = @heads.keys().filter(other => other != code and @head(other) == head)
  @heads.retain((other, _) => other != code and (rest.size > 1 or not rest.has(other)))
  if head == code and rest.size > 1 { @heads = handed_over(@heads, code, rest[0]) }
}

// Returns the same matches, with each security's head being the last of its codes in `preferred`.
pub fn Matches.headed_by(self, preferred: [Text]) -> Matches {
  claim every a: Text {
    every b: Text { result.are_one(a, b) == @are_one(a, b) }
  }

  claim every at in 0..preferred.size { preferred[at..].has(result.head(preferred[at])) }

  chosen = @last_of_each(preferred)
  var heads = copy @heads
  for _, edit head in heads { head = chosen.get(head) else head }
  prove every code: Text {
    if @heads.get(code) is some(head) {
      heads.get(code) == (chosen.get(head) else head)
    } else {
      not heads.has(code)
    }
  }

  Matches { heads }
}

// Returns the last of these codes for each head.
fn Matches.last_of_each(self, codes: [Text]) -> Map<Text, Text> {
  claim every head, code in result { @heads.get(code) == head }
  claim every at in 0..codes.size {
    not @has(codes[at]) or (result.get(@head(codes[at])) is some(last) and codes[at..].has(last))
  }

  var chosen = Map<Text, Text>()
  for code in codes {
    if @has(code) { chosen[@head(code)] = code }
  }

  chosen
}

// They're saved as each security's codes, with its head first.
pub Matches is StandIn {
  fn stand_in(self) -> List<List<Text>> { @others().map((head, others) => [head] + others) }

  fn from_stand_in(take securities: List<List<Text>>) -> Matches? {
    var matches = Matches()
    for codes in securities {
      for code in codes { matches.join(codes[0], code) }
    }

    matches
  }
}
