// Which order a date belongs to. It's the order's own if it's inside that order, or just before its
// side, as in "Jun +110c". Either way it carries on to the orders after it, until another is
// written.
import ./clause { Clause }
import ./problem { refuse }
import ./tokens { Token }
import ../payoff/leg { Expiry }

// A calendar has two dates of its own, and makes no use of this one.
pub data OrderDate { expiry: Expiry, is_own: Bool }

pub data Line { tokens: [Token], clauses: [Clause] }

// Gives a clause its date, and leaves the one for the next clause in `carried`.
pub fn Line.date_of(self, index: Int, edit carried: Expiry) -> OrderDate {
  [date] = @clauses[index].dates
    else return OrderDate { expiry: carried, is_own: @follows_its_date(index) }

  if carried is some(earlier) and earlier != date { @check_whose_date(index) }
  carried = date
  OrderDate { expiry: date, is_own: true }
}

fn Line.follows_its_date(self, index: Int) -> Bool {
  index > 0 and is_dated_heading(@clauses[index - 1]) and @runs_into_next(@clauses[index - 1])
}

// In "Mar -100c Jun +100c", June could be the date of either order. In "-100c Jun +100c Sep" it
// can't, since the next has its own.
fn Line.check_whose_date(self, index: Int) {
  last = @clauses[index..].first_where(it => not @has_date_before_next(it)) else return
  if last.dates.is_empty() {
    refuse(
      @clauses[index].place,
      "This order ends in a date that could be the next one's. Put a comma before or after it.",
    )
  }
}

// In "sell 110c @ 1, Sep", September is likely meant for the sale, which wouldn't get it.
pub fn Line.check_no_date_left_over(self) {
  last_order = @clauses.find_last_where(it => not it.is_heading()) else return
  if @clauses[last_order + 1..].first_where(it => is_dated_heading(it)) is some(heading) {
    refuse(
      heading.place,
      "This date is apart from the order before it. Put it before the strikes, or on a line of its own.",
    )
  }
}

fn is_dated_heading(clause: Clause) -> Bool { not clause.dates.is_empty() and clause.is_heading() }

// Whether it's an order that ends in a date and runs into the next, as "-100c Jun +110c" has.
fn Line.has_date_before_next(self, clause: Clause) -> Bool {
  not clause.words.is_empty()
    and @tokens[clause.last_token].piece is :date(_)
    and @runs_into_next(clause)
}

// Whether the next order's side comes straight after the clause, with no separator between them.
fn Line.runs_into_next(self, clause: Clause) -> Bool {
  @tokens.get(clause.last_token + 1)?.piece is some(:side(_))
}
