import ./shorthand/reading
import ./shorthand/samples { days_on }
import ./shorthand/structures { Structure }

type DaysOn = Int where 0 <= it <= 4000

test "every trade that the page offers can be read on any day, and hasn't expired" (count: DaysOn) {
  today = days_on(count)
  offered = all(today).flat_map(it => [it.notes.first, it.notes.second])
    + Structure.all.map(it => it.sample_on(today))
  for notes in offered {
    read = reading.read(notes, today, :hundred)
    expect read.problems.map(it => it.message) == []
    expect read.legs().all(leg => (leg.expiry else today) >= today)
  }
}

test "a trade that's given as advice can be read on any day" (count: DaysOn) {
  expect reading.read(each(Structure.all).sample(), days_on(count), :hundred).is_complete()
}
