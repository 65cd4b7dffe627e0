// Accepts all of the routine explanations at once.
part of fund

fn Fund.verdict(self, holding: Holding, part: Part, on: Date) -> Verdict {
  @month.review.verdict(holding.code, part, allowance_of(holding, @tolerance), on)
}

spec fn Fund.is_waiting(self, holding: Holding, part: Part, on: Date) -> Bool {
  is_routine(holding, part, @tolerance, on) and not @verdict(holding, part, on).is_explained()
}

// Returns the parts that are waiting to be accepted and need no written reason.
pub fn Fund.routine_parts(self, found: Reconciliation, today: Date) -> List<(Holding, Part)> {
  spec day = @month.reviewed_on(today)
  claim every pair in result {
    found.holdings.has(pair.0) and pair.0.parts.has(pair.1) and @is_waiting(pair.0, pair.1, day)
  }

  claim every holding in found.holdings {
    every part in holding.parts {
      if @is_waiting(holding, part, day) { result.has((holding, part)) }
    }
  }

  on = @month.reviewed_on(today)
  var waiting = List<(Holding, Part)>()
  for holding in found.holdings {
    for part in holding.parts {
      if @verdict(holding, part, on).is_explained() { continue }
      if is_routine(holding, part, @tolerance, on) { waiting.push((holding, part)) }
    }
  }

  waiting
}

pub fn Fund.accept_routine(edit self, today: Date) {
  // Every routine part ends up explained, and every other stands just as it did.
  claim if (old self).reconciliation() returns some(found) {
    on = (old @month).reviewed_on(today)
    every holding in found.holdings {
      every part in holding.parts {
        verdict = @verdict(holding, part, on)
        if (old self).is_waiting(holding, part, on) {
          verdict.standing == :explained
        } else {
          verdict == (old self).verdict(holding, part, on)
        }
      }
    }
  }

  claim identical(self, Fund { ..old self, month: Month { ..old @month, review: @month.review } })

  found = @reconciliation() else return
  on = @month.reviewed_on(today)
  waiting = @routine_parts(found, today)
  prove every first in found.holdings {
    every second in found.holdings {
      every ours: Part {
        every theirs: Part {
          not is_same_part(first.code, ours, second.code, theirs)
            or @is_waiting(first, ours, on) == @is_waiting(second, theirs, on)
        }
      }
    }
  } by {
    same_parts_wait_alike(self, first, ours, second, theirs, on)
  }

  prove every holding in found.holdings {
    every part in holding.parts {
      @is_waiting(holding, part, on)
        == waiting.any(pair => is_same_part(pair.0.code, pair.1, holding.code, part))
    }
  }

  for at, (holding, part) in waiting {
    invariant every within in found.holdings {
      every other in within.parts {
        verdict = @verdict(within, other, on)
        if waiting[..at].any(done => is_same_part(done.0.code, done.1, within.code, other)) {
          verdict.standing == :explained
        } else {
          verdict == (old self).verdict(within, other, on)
        }
      }
    }

    @month.review.accept(holding, part, "", @tolerance, on) catch _ { panic("it's routine") }
  }
}
