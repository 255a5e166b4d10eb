import json
import keys
import server/scenarios
import ./scenes { admin, plan_shirt, with_server }

with scenarios
with Keys, keys.KeyChecks = scenes.test_keys()

// A page of the shirt's proposals, with each as in "1 rejected".
fn listed(query: Str) -> List<Text> {
  json.parse(admin().get("/proposals?style_id=1&{query}").body)
    .at("items")
    .items()
    .map(each => "{each.at("id").int()} {each.at("status").text()}")
}

test "a style's proposals are listed oldest first, by status and by the page" {
  with_server(() => {
    scenes.propose_clearing_b()
    expect admin().post("/proposals/1/reject", "").status() == 204
    expect plan_shirt() == "[2]" and plan_shirt() == "[3]"
    expect listed("") == ["1 rejected", "2 superseded", "3 proposed"]
    for at, status in ["rejected", "superseded", "proposed"] {
      expect listed("status={status}") == ["{at + 1} {status}"]
      expect admin().get("/proposals?style_id=1").json_at("items.{at}.transfers.0.lines")
        == `[{"color":"blue","size":"S","quantity":8}]`
    }

    expect listed("limit=2") == ["1 rejected", "2 superseded"]
    last_page = "limit=2&after={admin().get("/proposals?style_id=1&limit=2").text_at("next")}"
    expect listed(last_page) == ["3 proposed"]
    expect json.parse(admin().get("/proposals?style_id=1&{last_page}").body).at("next").opt_text()
      is none
    expect admin().get("/proposals?style_id=1&status=sent").status() == 400
  })
}
