// Cycles, projected breaks and eligible dates.
import server/scenarios
import ./steps { leaving_dates, set_up_deputies, with_server }

with scenarios

test "a period for eligible dates may be backward, or begin in the past" {
  with_server(() => {
    (_, ann, _) = set_up_deputies()
    backward = ann.get("/people/ann/eligible-dates?from=2027-05-01&to=2027-04-01")
    expect backward.status() == 200 and backward.json_at("dates") == "[]"

    early = ann.get("/people/ann/eligible-dates?from=2027-01-01&to=2027-03-29")
    expect leaving_dates(early, "dates") == ["2027-03-29"]
    expect early.text_at("dates.0.flies_back") == "2027-04-04"
  })
}
