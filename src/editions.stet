// Finds the editions that are lost without a trace in the numbering.
import ./absences { Clue, clue_on }
import ./days { Day }
import ./endings
import ./eras { is_day_off }
import ./history { History, Tally }
import ./issues { Issue }
import ./peers { Peers }
import ./reels
import ./scan { Edition }

pub data LostEdition { day: Day, edition: Edition }

// An edition leaves no gap in the numbering when it's lost, if another of that day bears its
// number. So it's missed only because the days before and after have it. One that would end its
// volume, or fall in a jump, leaves no gap either. This leaves out those that a gap hunts by
// number.
pub fn lost(history: History) -> List<LostEdition> {
  // It's only missed on a day that has been scanned, and so never on a skipped date.
  claim every lost in result {
    any issue in history.issues { issue.day == lost.day }
  }

  gaps = history.gaps()
  misprinted = Set.of(gaps.flat_map(gap => gap.misprinted))
  named = Set.of(gaps.flat_map(gap => gap.named.map(it => (it.day, it.edition))))
  in_reels = reels.find(history.issues)
  peers.flat_map_days(history.issues, (today, others) => {
    day = today[0].day
    has_appeared = today.any(it => misprinted.has(it.mark()) or shows_a_paper(it, others, history))
    if is_day_off(history.eras, day) or not has_appeared { return [] }
    tally = history.tally_on(day)
    is_counted = tally.gaps_beside(day).any(gap => gap.has_numbers_over())
    expected = expected_on(today, others)
    var missed = may_share(expected, today, others)
      + hidden_on(day, clue_on(history.clues, day), tally, expected, is_counted)
    if in_reels.get(day) is some(in_reel) {
      // Editions that are lost together with their number mustn't be in a gap's line as well.
      for it in in_reel {
        if it.has_partner or not is_counted { missed.push(it.edition) }
      }
    }

    missed.sort()
    missed.dedup()
    missed
      .map(edition => LostEdition { day, edition })
      .filter(it => not named.has((day, it.edition)))
  })
}

// Returns the absent editions whose numbers would fall in a jump, or after their volume's last.
fn hidden_on(
  day: Day,
  clue: read Clue?,
  tally: Tally,
  expected: [Edition],
  is_counted: Bool,
) -> List<Edition> {
  beside = tally.gaps_beside(day)
  var hidden = List<Edition>(), placed = List<Edition>()
  if clue is some(shown) {
    for it in shown.vacancies {
      placed.push(it.edition)
      is_hidden = match shown.base.map(base => shown.absence(it, base)) {
        some(absent) => beside.any(gap => gap.hides(absent)) or endings.hides(tally.volume, absent)
        none => beside.any(gap => gap.lost is none)
      }

      if is_hidden { hidden.push(it.edition) }
    }
  }

  // If the peers don't show an edition's number, it may be on either side of its day.
  if not is_counted and beside.any(gap => gap.lost is none) {
    hidden.append(expected.filter(edition => not placed.has(edition)))
  }

  hidden
}

// Whether an issue shows that the paper came out on its date. A holiday may have a stray, or an
// extra that borrows a neighboring day's number.
fn shows_a_paper(issue: Issue, others: Peers, history: History) -> Bool {
  tally = history.tally_on(issue.day)
  if tally.volume.same_number_nearby(issue, history.issues) is none {
    tally.believed.has(issue.mark())
  } else {
    others.is_regular(issue.edition)
  }
}

// Returns the editions that today lacks, though most peers on each side have them.
fn expected_on(today: [Issue], others: Peers) -> List<Edition> {
  var absent = peers.absent_from(today, others.earlier)
  absent.retain(it => others.is_expected(it))
  absent
}

// Returns the absent editions whose number one of today's may bear. If each of today's numbers is
// known not to be an edition's, the numbering tells if it's lost.
fn may_share(absent: [Edition], today: [Issue], others: Peers) -> List<Edition> {
  if absent.is_empty() { return [] }
  present = today.map(issue => (issue.number, others.numbers_of(issue.edition)))
  absent.filter(edition => {
    own = others.numbers_of(edition)
    not_its_own = Set.of(present.filter_map(((number, other)) => {
      if own.is_apart_from(other) { number } else { none }
    }))

    today.any(issue => not not_its_own.has(issue.number))
  })
}
