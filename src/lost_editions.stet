// Finds the editions that are lost without leaving a gap in the numbering. There's a rule for each
// way in which that can happen. Those that do leave a gap are named in gap_numbers.stet.
import ./absences { Clue, clue_on }
import ./days { Day }
import ./endings
import ./eras { is_day_off }
import ./gaps { Gap }
import ./history { History }
import ./issues { Issue }
import ./peers { Peers }
import ./reels
import ./scan { Edition }
import ./volumes { Volume }

pub data LostEdition { day: Day, edition: Edition }

pub fn find(history: History) -> List<LostEdition> {
  // An edition is only missed on a day that has been scanned, and so never on a skipped date.
  claim every lost in result {
    any issue in history.issues { issue.day == lost.day }
  }

  all_gaps = history.gaps()
  misprinted = Set.of(all_gaps.flat_map(gap => gap.misprints.map(it => it.mark)))
  named = Set.of(all_gaps.flat_map(gap => gap.named.map(it => (it.day, it.edition))))
  in_reels = reels.find(history.issues)
  peers.flat_map_days(history.issues, (today, others) => {
    day = today[0].day
    has_appeared = today.any(it => misprinted.has(it.mark()) or shows_a_paper(it, others, history))
    if is_day_off(history.eras, day) or not has_appeared { return [] }
    DueDay.of(today, others, history)
      .missed(in_reels)
      .map(edition => LostEdition { day, edition })
      .filter(it => not named.has((day, it.edition)))
  })
}

// Whether an issue shows that the paper came out on its date. A holiday may have a stray, or an
// extra that borrows a neighboring day's number.
fn shows_a_paper(issue: Issue, others: Peers, history: History) -> Bool {
  tally = history.tally_on(issue.day)
  if tally.volume.same_number_nearby(issue, history.issues) is none {
    tally.believed.has(issue.mark())
  } else {
    others.is_regular(issue.edition)
  }
}

// A due day on which the paper came out, and what the rules go by.
data DueDay {
  day: Day,
  issues: [Issue],
  others: Peers,
  expected: List<Edition>,  // those that it lacks
  clue: read Clue?,
  volume: read Volume,
  beside: [Gap],
}

fn DueDay.of(today: [Issue], others: Peers, history: History) -> DueDay {
  day = today[0].day
  tally = history.tally_on(day)

  var expected = peers.absent_from(today, others.earlier)
  expected.retain(it => others.is_expected(it))
  DueDay {
    day,
    issues: today,
    others,
    expected,
    clue: clue_on(history.clues, day),
    volume: tally.volume,
    beside: tally.gaps_beside(day),
  }
}

// Returns each edition that any rule misses, once.
fn DueDay.missed(self, in_reels: Map<Day, List<reels.Missed>>) -> List<Edition> {
  var missed = @sharing_a_number()
  if in_reels.get(@day) is some(lacking) { missed.append(@in_a_reel(lacking)) }
  missed.append(@in_a_jump())
  missed.append(@beside_a_jump())
  missed.append(@ending_the_volume())
  missed.sort()
  missed.dedup()
  missed
}

// An edition leaves no gap if another of its day bears its number. If each of the day's numbers is
// known not to be its own, the numbering tells whether it's lost.
fn DueDay.sharing_a_number(self) -> List<Edition> {
  if @expected.is_empty() { return [] }
  present = @issues.map(issue => (issue.number, @others.numbers_of(issue.edition)))
  @expected.filter(edition => {
    own = @others.numbers_of(edition)
    not_its_own = Set.of(present.filter_map(((number, other)) => {
      if own.is_apart_from(other) { number } else { none }
    }))

    @issues.any(issue => not not_its_own.has(issue.number))
  })
}

// Editions that are lost together with their number are left to the gap that counts it.
fn DueDay.in_a_reel(self, lacking: [reels.Missed]) -> List<Edition> {
  is_counted = @may_be_counted()
  lacking.filter_map(it => if it.has_partner or not is_counted { it.edition } else { none })
}

// A jump counts no numbers, so it can't show the loss of one that falls in it. A day that has no
// base has no believed number, and so lies wholly inside one gap.
fn DueDay.in_a_jump(self) -> List<Edition> {
  clue = @clue else return []
  if not @is_beside_a_jump() { return [] }
  base = clue.base else return clue.vacancies.map(it => it.edition)
  clue.absences(base, number => @beside.any(gap => gap.hides(@day, number))).map(it => it.edition)
}

// If the peers don't show an edition's number, it may be on either side of its day.
fn DueDay.beside_a_jump(self) -> List<Edition> {
  if not @is_beside_a_jump() or @may_be_counted() { return [] }
  clue = @clue else return @expected
  @expected.filter(edition => clue.vacancies.all(it => it.edition != edition))
}

// No gap follows a volume's last number.
fn DueDay.ending_the_volume(self) -> List<Edition> {
  clue = @clue else return []
  base = clue.base else return []
  clue.absences(base, number => endings.hides(@volume, @day, number)).map(it => it.edition)
}

fn DueDay.is_beside_a_jump(self) -> Bool { @beside.any(gap => gap.lost is none) }

// Whether a gap's line may already count an edition of this day. None may be in two lines.
fn DueDay.may_be_counted(self) -> Bool { @beside.any(gap => gap.has_numbers_over()) }
