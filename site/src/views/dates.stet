// The dates that matter this month, and the one on which explanations are judged.
import icons { Icon }
import time { Date }
import ../rules/statement { Party }
import ../rules/summary { Summary }
import ../store
import ./words

data Milestone { date: Date, text: Text, is_overdue: Bool = false }

fn milestones(summary: Summary) -> List<Milestone> {
  var found = List<Milestone>()
  (manager, custodian) = (summary.manager.listed_on, summary.custodian.listed_on)
  if manager == custodian {
    found.push(Milestone { date: manager, text: "Both statements" })
  } else {
    (earlier, later) = if manager < custodian {
      (Party.manager, Party.custodian)
    } else {
      (Party.custodian, Party.manager)
    }

    found.push(Milestone { date: min(manager, custodian), text: "{earlier.label}'s statement" })
    found.push(Milestone {
      date: summary.date,
      text: "{later.label}'s statement. Both lists are carried to here.",
    })
  }

  var settling = Map<Date, Int>()
  for trade in summary.unsettled_trades() { settling.get_or_insert(trade.settles, 0) += 1 }
  for date, count in settling {
    is_overdue = date < summary.reviewed_on
    text = if is_overdue {
      count.with_noun("trade was", "trades were")
    } else {
      count.with_noun("trade is", "trades are")
    }

    found.push(Milestone { date, text: "{text} due to settle", is_overdue })
  }

  found.sorted_by(milestone => milestone.date)
}

pub view Dates(summary: Summary) {
  fn move_by(days: Int) {
    store.review_on(summary.reviewed_on.plus_days(days) else return)
  }

  <ol class="milestones">
    for position, milestone in milestones(summary) key position {
      <li
        class.is-past={milestone.date <= summary.reviewed_on}
        class.is-overdue={milestone.is_overdue}
      >
        <time>{words.day(milestone.date)}</time>
        <span>{milestone.text}</span>
      </li>
    }
  </ol>
  <div class="review-date">
    <label for="review-date">"Review date"</label>
    <div class="row">
      <button
        class="icon"
        aria-label="A day earlier"
        disabled={summary.reviewed_on <= summary.date}
        on.click={move_by(-1)}
      >
        <Icon name={icons.chevron_left}/>
      </button>
      <ReviewDateField date={summary.reviewed_on} earliest={summary.date}/>
      <button class="icon" aria-label="A day later" on.click={move_by(1)}>
        <Icon name={icons.chevron_right}/>
      </button>
      <button
        class="ghost"
        disabled={store.fund.month.review_date is none}
        on.click={store.review_on(none)}
      >
        "Today"
      </button>
    </div>
    <small class="muted">
      "A timing explanation expires once this passes its settlement date. "
      if store.fund.month.review_date is none {
        "It follows the calendar."
      } else {
        "It stays here until you move it."
      }
    </small>
  </div>
}

// A date that's half typed is often too early. It stays in the field, and isn't used.
view ReviewDateField(date: Date, earliest: Date) {
  var typed: Date? = date

  task follow_the_fund {
    restart on date

    @typed = date
  }

  <input
    id="review-date"
    aria-label="Review date"
    type="date"
    min={earliest}
    value={edit @typed}
    on.input={if @typed is some(chosen) and chosen >= earliest { store.review_on(chosen) }}
    on.blur={@typed = date}
  />
}
