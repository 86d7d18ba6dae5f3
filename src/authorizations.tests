import keys
import server/scenarios
import ./team { add_person, admin, authorize, test_keys, with_server }

with scenarios
with Keys, keys.KeyChecks = test_keys()

test "an administrator replaces a reviewer's dates" {
  with_server(() => {
    (rex, sue) = (add_person("rex", [:reviewer]), add_person("sue", [:reviewer]))
    authorize(sue, "0001-01-01", "9999-12-31")
    authorize(rex, "2027-01-01", "2027-12-31")

    path = "/accounts/{rex.id}/authorization"
    march = `{"first_day":"2027-03-01","last_day":"2027-03-01"}`
    june = `{"first_day":"2027-06-01","last_day":"2027-06-30"}`
    expect admin().put(path, "\{\"periods\":[{june},{march}]}").status() == 204
    expect rex.client.get(path).json_at("periods") == "[{march},{june}]"

    expect admin().put(path, `{"periods":[]}`).status() == 204
    expect rex.client.get(path).int_at("periods.size") == 0
    expect rex.client.get("/accounts/{sue.id}/authorization").text_at("periods.0.last_day")
      == "9999-12-31"
  })
}

test "dates that make no sense are refused, as are a reviewer's own" {
  with_server(() => {
    rex = add_person("rex", [:reviewer])
    path = "/accounts/{rex.id}/authorization"
    year = `{"periods":[{"first_day":"2027-01-01","last_day":"2027-12-31"}]}`
    expect rex.client.put(path, year).status() == 403
    expect admin().put("/accounts/99/authorization", year).status() == 404
    for first_day in ["2028-01-01", "2027-02-29", "0000-01-01"] {
      expect admin().put(path, year.replace("2027-01-01", first_day)).status() == 400
    }
  })
}
