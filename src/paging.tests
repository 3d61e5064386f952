import server/scenarios
import ./scenes { PhotoDay, with_server }

with scenarios

test "each paged list takes a limit from 1 to 1,000" {
  with_server(() => {
    day = PhotoDay()
    for path in ["/animals", "/days", "/days/{day.id}/photos"] {
      statuses = [0, 1, 1_000, 1_001].map(limit => day.staff.get("{path}?limit={limit}").status())
      expect statuses == [400, 200, 200, 400]
    }
  })
}
