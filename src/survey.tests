import keys
import tasks
import server/scenarios { wait }
import ./scenes { add_shirt, hire, open_store, with_server }

with scenarios
with Keys, keys.KeyChecks = scenes.test_keys()
with slots.Slots = slots.SlotTable.new()  // The server shares these, so a test can take its turns.

test "a look that has waited 25 seconds for its turn gets 429, and 200 once a turn is free" {
  with_server(() => {
    add_shirt()
    ann = hire("ann", open_store("Leeds"))
    _ = tasks.map_index(max_looks_at_once + 1, at => {
      if at < max_looks_at_once {
        _ = slots.run_when_free("looks", () => max_looks_at_once, 1s, () => wait(2m))
      } else {
        wait(1s)
        began = Clock.now()
        reply = ann.get("/stores/1/styles/1")
        expect reply.status() == 429 and reply.text_at("code") == "busy"
        expect 25s <= Clock.now() - began < 25.1s
      }
    })

    expect ann.get("/stores/1/styles/1").status() == 200
  })
}
