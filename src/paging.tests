import server/scenarios
import ./scenes { admin, with_server }

test "a page has 1 to 1,000 items" with scenarios {
  list = each("/sentences", "/studies", "/researchers")
  with_server(() => {
    ada = admin()
    expect [0, 1_000, 1_001].map(limit => ada.get("{list}?limit={limit}").status())
      == [400, 200, 400]
  })
}
