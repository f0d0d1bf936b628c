import server/scenarios
import ./main { with_server }
import ./scenes { Household, set_up_household }

test "a page of the history or of visits has a limit of 1 to 200" with scenarios {
  with_server(() => {
    Household { ann, sam, tank } = set_up_household()
    for (limit, status) in [(0, 400), (1, 200), (200, 200), (201, 400)] {
      expect ann.get("{tank}/logs?limit={limit}").status() == status
      expect sam.get("/visits?limit={limit}").status() == status
    }
  })
}
