import keys
import server/scenarios
import ../scenes { add_city, admin, book, booking_terms, with_server }

with scenarios, Keys, keys.KeyChecks = scenes.fake_keys()

test "a coordinator enters bookings, and everyone can find them" {
  with_server(() => {
    (agent, _, _) = (add_city("LON"), add_city("SYD"), add_city("OSL"))
    expect agent.post("/bookings", booking_terms(3, "LON", "SYD", 5)).status() == 403
    (id, _) = (book(3, "LON", "SYD", 5), book(1, "OSL", "LON", 6))

    shown = agent.get("/bookings/{id}")
    expect shown.text_at("status") == "planned" and shown.int_at("size") == 3
    expect shown.text_at("departs_at") == "2027-03-05T12:00:00.000Z"
    expect agent.get("/bookings?city=LON").int_at("items.size") == 2
    expect agent.get("/bookings?city=SYD&status=planned").int_at("items.size") == 1
    expect agent.get("/bookings?status=arrived").int_at("items.size") == 0
    expect agent.get("/bookings/99").status() == 404
  })
}

test "a booking that can't happen is refused, with the field at fault" {
  with_server(() => {
    _ = (add_city("LON"), add_city("SYD"))
    good = booking_terms(3, "LON", "SYD", 5)
    for (field, body) in [
      ("size", booking_terms(7, "LON", "SYD", 5)),
      ("origin", booking_terms(3, "OSL", "SYD", 5)),
      ("destination", booking_terms(3, "LON", "LON", 5)),
      ("departs_at", booking_terms(3, "LON", "SYD", 0)),
      ("departs_at", good.replace("2027", "9999")),
      ("arrives_at", good.replace("03-06", "03-05")),
    ] {
      refusal = admin().post("/bookings", body)
      expect refusal.status() == 400 and refusal.text_at("field") == field
    }
  })
}

test "a retry doesn't book twice, even if a reply is lost" {
  with_server(() => {
    _ = (add_city("LON"), add_city("SYD"))
    (client, terms) =
      (admin().with_header("idempotency-key", "k"), booking_terms(3, "LON", "SYD", 5))
    _ = simulate(only: [:lost_reply], () => client.post("/bookings", terms))
    expect client.post("/bookings", terms).status() == 201
    expect admin().get("/bookings").int_at("items.size") == 1
  })
}
