import ./checks
import ./workspace { Profile }

test "the example is read with nothing left to settle" {
  expect work.companies.map(company => company.profile) == [
    Profile { name: "Alder Outdoor", year_end: 12, currency: "USD" },
    Profile { name: "Brackenfell", year_end: 3, currency: "USD" },
    Profile { name: "Cinder Trail", year_end: 1, currency: "USD" },
  ]
  for company in work.companies {
    for filing in company.filings {
      reopened = Draft.of(company, filing)
      expect checks.problems(reopened, work) + checks.warnings(reopened) == []
      expect filing.rows().all(row => row.metric is not none)
    }
  }
}
