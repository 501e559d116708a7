import keys
import server/scenarios { becomes_true, consistently }
import ./scenes {
  add_city, add_crate, admin, assign, book, has_crate, record_departure, skip_to, with_server,
}

with scenarios, Keys, keys.KeyChecks = scenes.fake_keys()

test "an overdue crate stays promised until there's no time left to clean it" {
  with_server(() => {
    (london, _) = (add_city("LON"), add_city("SYD"))
    (crate_id, out, back) =
      (add_crate(3, "LON"), book(3, "LON", "SYD", 2), book(3, "SYD", "LON", 6))
    _ = (assign(out, crate_id), assign(back, crate_id), record_departure(london, out, [crate_id]))

    skip_to(5)
    expect consistently(2m, () => has_crate(back))
    skip_to(6)
    expect becomes_true(2m, () => not has_crate(back))
    expect admin().get("/crates/{crate_id}/events").text_at("items.4.kind") == "release"
  })
}
