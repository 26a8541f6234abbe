// Tells extra editions from regular ones.
import ./eras { Era, is_day_off }
import ./issues { Issue }
import ./peers

// An extra appears on a day off, or beside another edition without being a regular one itself.
pub fn find(issues: [Issue], eras: [Era]) -> List<Issue> {
  peers.flat_map_days(issues, (today, others) => {
    if is_day_off(eras, today[0].day) { return copy today }
    main = today.max_by(it => (others.count_with(it.edition), it.pages.count(), -it.number))
      else panic("a scanned day has an issue")
    today.filter(issue => issue.edition != main.edition and not others.is_regular(issue.edition))
  })
}
