// Contracts, and the dates that captains confirm.
import tasks
import ../main
import ./helpers { Agency, add_person, add_ship, confirm, with_agency }

with main

test "a contract is seen by its seafarer, its ship's captain and the pay desk" {
  with_agency(agency => {
    id = agency.offer(agency.ana, 1500).int_at("id")
    _ = agency.offer_promotion(id, 1800.50)
    for client in [agency.ana.client, agency.captain, agency.desk] {
      expect client.get("/contracts/{id}").json_at("promotions.0.monthly_wage") == "1800.50"
      expect client.get("/contracts").int_at("items.0.promotions.size") == 1
    }

    for stranger in [add_person("ben", "seafarer"), add_person("other", "captain")] {
      expect stranger.client.get("/contracts/{id}").status() == 404
      expect stranger.client.get("/contracts?seafarer_id={agency.ana.id}").int_at("items.size") == 0
    }

    expect agency.desk.get("/contracts?ship_id=99").int_at("items.size") == 0
  })
}

test "a contract needs a seafarer, a ship and a wage" {
  with_agency(agency => {
    expect agency.offer(add_person("other", "captain"), 1500).text_at("field") == "seafarer_id"
    expect Agency { ..agency, ship_id: 99 }.offer(agency.ana, 1500).text_at("field") == "ship_id"
    expect agency.offer(agency.ana, 0).text_at("field") == "monthly_wage"
    expect agency.offer(agency.ana, 1_000_000.01).text_at("field") == "monthly_wage"
  })
}

test "only the ship's captain confirms a date, and only the pay desk corrects it" {
  with_agency(agency => {
    id = agency.offer(agency.ana, 1500).int_at("id")
    promotion = "promotions/{agency.offer_promotion(id, 1800)}/start"
    other = add_person("other", "captain").client
    for what in ["joining", promotion, "departure"] {
      expect confirm(agency.ana.client, id, what, "2027-01-10").status() == 403
      expect confirm(agency.desk, id, what, "2027-01-10").status() == 403
      expect confirm(other, id, what, "2027-01-10").status() == 404
      for _ in 0..2 {
        expect confirm(agency.captain, id, what, "2027-01-10").status() == 204
      }

      expect confirm(agency.captain, id, what, "2027-01-09").text_at("code") == "already_confirmed"
      expect confirm(agency.desk, id, what, "2027-01-09").status() == 204
    }

    contract = agency.desk.get("/contracts/{id}")
    for field in ["joined_on", "promotions.0.starts_on", "left_on"] {
      expect contract.text_at(field) == "2027-01-09"
    }
  })
}

test "dates have to be in order, and not in the future" {
  with_agency(agency => {
    id = agency.offer(agency.ana, 1500).int_at("id")
    first = "promotions/{agency.offer_promotion(id, 1800)}/start"
    second = "promotions/{agency.offer_promotion(id, 2000)}/start"
    for (what, day, code) in [
      ("departure", "2027-01-10", "not_joined"),
      (first[..], "2027-01-10", "not_joined"),
      ("joining", "2025-12-31", "out_of_order"),
      ("joining", "2027-03-02", "in_the_future"),
      ("joining", "2027-01-10", ""),
      (first[..], "2027-01-09", "out_of_order"),
      (first[..], "2027-02-01", ""),
      (second[..], "2027-02-01", "same_day"),
      ("departure", "2027-01-31", "out_of_order"),
      ("departure", "2027-02-10", ""),
      (second[..], "2027-02-11", "out_of_order"),
    ] {
      reply = confirm(agency.captain, id, what, day)
      expect if code == "" { reply.status() == 204 } else { reply.text_at("code") == code }
    }
  })
}

test "nobody is aboard two ships on one day, even if both are confirmed at once" {
  with_agency(agency => {
    other = add_person("other", "captain")
    ship_id = add_ship(agency.desk, "Cebu", other).int_at("id")
    ships = [agency, Agency { ..agency, captain: other.client, ship_id }]
    ids = ships.map(ship => ship.offer(agency.ana, 1500).int_at("id"))
    replies = tasks.map_index(2, i => confirm(ships[i].captain, ids[i], "joining", "2027-02-01"))
    expect replies.map(reply => reply.status()).sorted() == [204, 409]

    late = replies.find_where(reply => reply.status() == 409) else panic("one was refused")
    (captain, path) = (ships[late].captain, "/contracts/{ids[late]}/joining")
    expect captain.put(path, `{"on":"2027-01-01","left_on":"2027-02-01"}`).text_at("code")
      == "overlap"
    expect captain.put(path, `{"on":"2027-01-01","left_on":"2027-01-31"}`).status() == 204
    expect agency.desk.delete("/contracts/{ids[late]}/departure").text_at("code") == "overlap"
  })
}

test "the pay desk removes a mistaken departure, promotion or contract" {
  with_agency(agency => {
    id = agency.board(agency.ana, 1500, "2027-01-10")
    promotion_id = agency.offer_promotion(id, 1800)
    _ = confirm(agency.captain, id, "departure", "2027-02-01")
    for part in ["departure", "promotions/{promotion_id}"[..]] {
      expect agency.captain.delete("/contracts/{id}/{part}").status() == 403
      expect agency.desk.delete("/contracts/{id}/{part}").status() == 204
    }

    contract = agency.desk.get("/contracts/{id}")
    expect contract.json_at("left_on") == "null" and contract.json_at("promotions") == "[]"
    expect agency.desk.delete("/contracts/{id}").status() == 204
    expect agency.desk.get("/contracts/{id}").status() == 404
  })
}
