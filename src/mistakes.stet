// Says what the printer probably got wrong.
import ./days { Day, Span }
import ./extras
import ./gaps { Gap }
import ./history { History, Tally }
import ./issues { Issue, Sheaf }
import ./misdated { Misdated }
import ./runs { Run }
import ./scan { Edition }
import ./schedule { Mark, numbers_between }

// `lost_on` is where the number that it bears is lost, if anywhere, so its date may be what's
// wrong.
pub type Mistake =
  // Its true number is probably in this run.
  | misprint(issue: Issue, probably: Run, lost_on: List<Span>)
  | repeat(issue: Issue)                      // It bears a neighboring day's number.
  | stray(issue: Issue, lost_on: List<Span>)  // It doesn't fit here.
  | twin(issue: Issue, other: Int)            // Another issue has the same date and edition.
  | page(issue: Issue, sheaf: Sheaf)          // These pages disagree with the rest.
  | misdated(Misdated)                        // This lone page is no issue of its date.
  | jump(before: Mark, after: Mark)           // The numbering breaks, and carries on from there.

// In a longer gap, it's likely to be chance that a misfit has one of the lost numbers.
const max_numbers_in_home = 7

pub fn find(history: History) -> List<Mistake> {
  claim every it in history.misdated { result.has(:misdated(it)) }

  is_extra = Set.of(extras.find(history.issues, history.eras).map(it => (it.mark(), it.edition)))

  var found = history.tallies.flat_map(tally => in_volume(tally, history.issues, is_extra))
  for issue in history.issues {
    for sheaf in issue.outvoted { found.push(:page(issue, sheaf)) }
  }

  found + history.misdated.map(it => Mistake.misdated(it))
}

fn in_volume(tally: Tally, all: [Issue], is_extra: Set<(Mark, Edition)>) -> List<Mistake> {
  own = tally.volume.days.select(all, it => it.day)

  // An extra may well bear the number of an issue beside it, so these are the marks that mustn't.
  var ordinary =
    Set.of(own.filter(it => not is_extra.has((it.mark(), it.edition))).map(it => it.mark()))
  if tally.volume.zero is some(zero) { ordinary.add(zero) }

  numbering_mistakes(tally, own, ordinary) + twins(tally, own) + jumps(tally.gaps, ordinary)
}

fn numbering_mistakes(tally: Tally, own: [Issue], ordinary: Set<Mark>) -> List<Mistake> {
  misprints = Map.of(tally.gaps.flat_map(gap => gap.misprints), it => (it.mark, it.probably))
  homes = Homes.of(tally.gaps)

  var found = List<Mistake>()
  for issue in own {
    if misprints.get(issue.mark()) is some(probably) {
      found.push(:misprint(issue, probably, homes.dates_of(issue.number)))
      continue
    }

    if tally.believed.has(issue.mark()) { continue }
    match tally.volume.same_number_nearby(issue, own) {
      some(other) => if ordinary.has(issue.mark()) and ordinary.has(other) {
        found.push(:repeat(issue))
      }
      none => found.push(:stray(issue, homes.dates_of(issue.number)))
    }
  }

  found
}

// The dates of each line of HUNT that may have lost a number: an edition's, or a short gap's.
type Homes { in_editions: Map<Int, List<Day>> = Map(), in_gaps: Map<Int, List<[Span]>> = Map() }

fn Homes.of(gaps: [Gap]) -> Homes {
  var homes = Homes {}
  for gap in gaps {
    for it in gap.named { homes.in_editions.get_or_insert(it.number, []).push(it.day) }

    is_short = numbers_between(gap.before, gap.after) <= max_numbers_in_home
    if gap.lost is none or gap.suspects.is_empty() or not is_short { continue }
    for number in gap.before.number + 1..gap.after.number {
      homes.in_gaps.get_or_insert(number, []).push(gap.suspects[..])
    }
  }

  homes
}

// Returns no dates if the number has several homes, as it may after a jump.
fn Homes.dates_of(self, number: Int) -> List<Span> {
  if @in_editions.get(number) is some(days) {
    return if days is [day] { [Span.of_day(day)] } else { [] }
  }

  if @in_gaps.get(number) is some([dates]) { copy dates } else { [] }
}

// When both numbers fit, one of the two issues probably has the wrong date.
fn twins(tally: Tally, own: [Issue]) -> List<Mistake> {
  believed = own.filter(issue => tally.believed.has(issue.mark()))
  believed
    .chunks_by(issue => (issue.day, issue.edition[..]))
    .flat_map(same => same[1..].map(issue => Mistake.twin(issue, same[0].number)))
}

fn jumps(gaps: [Gap], ordinary: Set<Mark>) -> List<Mistake> {
  gaps.filter_map(gap => {
    Gap { before, after, .. } = gap
    is_shared = before.number == after.number and not (ordinary.has(before) and ordinary.has(after))
    if gap.lost is none and not is_shared { Mistake.jump(before, after) } else { none }
  })
}
