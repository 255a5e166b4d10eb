import keys
import server/scenarios
import ./scenes { add_shirt, admin, hire, open_store, shirt_body, with_server }

with scenarios
with Keys, keys.KeyChecks = scenes.test_keys()

test "a style that makes no sense is refused" {
  with_server(() => {
    many_colors = json.encode(List.filled_by(51, i => "color {i}"))
    for (good, bad) in [
      (`["S","M","L"]`, `["S","XS"]`),
      (`["S","M","L"]`, `[]`),
      (`["blue","white"]`, `["blue","blue"]`),
      (`["blue","white"]`, many_colors[..]),
      ("1000", "4001"),
      ("2027-03-31", "0000-03-31"),
    ] {
      expect admin().post("/styles", shirt_body.replace(good, bad)).status() == 400
    }

    add_shirt()
    expect admin().post("/styles", shirt_body).text_at("code") == "name_taken"
  })
}

test "a merchandiser marks a style down, and staff see it" {
  with_server(() => {
    add_shirt()
    ann = hire("ann", open_store("Leeds"))
    expect ann.patch("/styles/1", `{"price_cents":2500}`).status() == 403
    expect admin().patch("/styles/1", `{"price_cents":999}`).status() == 400
    expect admin().patch("/styles/1", `{"sizes":["S"]}`).status() == 400
    expect admin().patch("/styles/1", `{"price_cents":2500}`).status() == 204
    expect ann.get("/styles/1").int_at("price_cents") == 2500
    expect ann.get("/styles").json_at("items.0.core_sizes") == `["S","M","L"]`
  })
}
