import tasks
import server/scenarios { anonymous }
import ./scenes {
  allowance, amended, backed, barrels, dated, dug, dug_up, fields_at, grant, march, permission_of,
  refusal, reinstated, saguaros, status_of, tagged, tags_at, try_find, with_owner, withdrawn,
}

with scenarios

test "a permission is recorded only if its terms make sense" {
  with_owner(olga => {
    good = march(saguaros(2))
    expect olga.post("/permissions", good).text_at("terms.parcel") == "lot 7"
    expect anonymous().post("/permissions", good).status() == 401

    bad: List<Text> = [
      march(""),
      march(saguaros(-1)),
      march(saguaros(1, 50, 49)),
      dated(saguaros(2), "2027-03-01", "2027-02-28"),
      march(saguaros(2), parcel: " "),
    ]
    for terms in bad { expect olga.post("/permissions", terms).status() == 400 }
  })
}

test "a permission shows how many plants each line backs" {
  with_owner(olga => {
    id = grant(olga, march(saguaros(2, max_cm: 50) + "," + saguaros(2, min_cm: 51)))
    _ = grant(olga, march(saguaros(2), parcel: "Lot 8"))
    _ = tagged(olga, 51)
    expect backed(olga, id) == "[0,1]"
    expect olga.get("/permissions/nothing").status() == 404
    expect olga.get("/permissions").int_at("items.size") == 2
    expect olga.get("/permissions?parcel=lot+7").int_at("items.size") == 1
  })
}

test "a withdrawal holds dug plants, and moves the undug ones that fit elsewhere" {
  with_owner(olga => {
    first = grant(olga, march(saguaros(3)))
    (was_dug, older, newer) = (dug(olga, 40), tagged(olga, 40), tagged(olga, 40))
    second = grant(olga, march(saguaros(2)))
    bystander = tagged(olga, 40)

    expect withdrawn(olga, first).json_at("do_not_dig") == json.encode([newer])
    expect status_of(was_dug) == "held" and permission_of(olga, was_dug) == first
    expect permission_of(olga, older) == second and permission_of(olga, bystander) == second
    expect refusal(dug_up(olga, newer)) == (409, "no_room")
    expect olga.get("/finds?parcel=lot+7&status=do_not_dig").int_at("items.size") == 1
    expect withdrawn(olga, first).status() == 409

    // New room goes to the undug plant. The dug one needs its own permission back.
    _ = grant(olga, march(saguaros(5)))
    expect status_of(newer) == "to_dig" and status_of(was_dug) == "held"
    expect reinstated(olga, first).status() == 200
    expect status_of(was_dug) == "clear"
  })
}

test "a revision lists the tags that it puts out by their lines, and then oldest first" {
  with_owner(olga => {
    a = grant(olga, march("{saguaros(2, max_cm: 50)},{saguaros(2, min_cm: 51)}"))
    tags = [70, 30, 70, 30].map(cm => tagged(olga, cm))
    reply = match each(0..3) {
      0 => withdrawn(olga, a)
      1 => amended(olga, a, march(barrels(1)))
      else => amended(olga, a, march(saguaros(4), parcel: "Lot 8"))
    }

    expect tags_at(reply, "do_not_dig") == [tags[1], tags[3], tags[0], tags[2]]
  })
}

test "a lower count drops undug plants first, and then those that were dug last" {
  with_owner(olga => {
    id = grant(olga, march(saguaros(3)))
    (undug, dug_last, dug_first) = (tagged(olga, 40), tagged(olga, 40), dug(olga, 40))
    _ = dug_up(olga, dug_last)

    for (count, statuses) in [
      (2, "clear clear do_not_dig"),
      (1, "clear held do_not_dig"),
      (0, "held held do_not_dig"),
      (2, "clear clear do_not_dig"),
      (3, "clear clear to_dig"),
    ] {
      expect amended(olga, id, march(saguaros(count))).status() == 200
      expect "{status_of(dug_first)} {status_of(dug_last)} {status_of(undug)}" == statuses
    }
  })
}

test "a dug plant is held if the amended parcel, species, heights or days leave it out" {
  with_owner(olga => {
    line = saguaros(1, max_cm: 50)
    terms = march(line)
    id = grant(olga, terms)
    tag = dug(olga, 40)
    for wrong in [
      march(line, parcel: "Lot 8"),
      march(allowance("Cholla", 1, max_cm: 50)),
      march(saguaros(1, max_cm: 39)),
      dated(line, "2027-03-02", "2027-03-31"),
    ] {
      _ = amended(olga, id, wrong)
      expect status_of(tag) == "held"
      _ = amended(olga, id, terms)
      expect status_of(tag) == "clear"
    }

    // Its place is found again if the lines are in another order.
    _ = amended(olga, id, march(saguaros(1, min_cm: 51) + "," + saguaros(1, max_cm: 50)))
    expect status_of(tag) == "clear" and try_find(olga, 40) is none
  })
}

test "of two amendments to the same revision one is saved, and the earlier terms are kept" {
  with_owner(olga => {
    id = grant(olga, march(saguaros(1)))
    body = `{"revision":1,"reason":"a recount","terms":` + march(saguaros(4)) + "}"
    statuses = simulate(
      only: [],
      () => tasks.map_index(2, _ => olga.put("/permissions/{id}", body).status()),
    )
    expect statuses.sorted() == [200, 409]

    history = olga.get("/permissions/{id}/revisions")
    expect history.int_at("items.size") == 2 and history.text_at("items.1.reason") == "a recount"
    expect history.int_at("items.0.terms.allowances.0.count") == 1
  })
}

test "a withdrawn permission can be amended and stays withdrawn, and its revisions come in pages" {
  with_owner(olga => {
    terms = march(saguaros(1, 10, 100))
    a = grant(olga, terms)
    expect refusal(reinstated(olga, a)) == (409, "not_withdrawn")
    expect withdrawn(olga, a).status() == 200
    expect refusal(withdrawn(olga, a)) == (409, "withdrawn")

    expect refusal(amended(olga, a, terms, revision: 1)) == (409, "stale_revision")
    reply = amended(olga, a, terms, revision: 2)
    expect reply.status() == 200 and reply.int_at("permission.revision") == 3
    expect reply.json_at("permission.is_withdrawn") == "true"

    first = olga.get("/permissions/{a}/revisions?limit=2")
    expect first.int_at("items.size") == 2 and first.int_at("items.1.revision") == 2
    expect first.int_at("items.0.revision") == 1 and not fields_at(first, "items.0").has("reason")
    rest = olga.get("/permissions/{a}/revisions?limit=2&from={first.text_at("next")}")
    expect rest.int_at("items.size") == 1 and rest.int_at("items.0.revision") == 3
    expect not rest.contains("next")
  })
}

fn lines(count: Size, parcel: Str = "Lot 7") -> Text {
  march(List.filled(count, saguaros(1)).join(","), parcel)
}

test "no change takes a parcel past 250 lines, and withdrawn ones don't count" {
  with_owner(olga => {
    for _ in 0..2 { _ = grant(olga, lines(100)) }
    last = grant(olga, lines(50))
    elsewhere = grant(olga, lines(1, parcel: "Lot 8"))
    expect refusal(amended(olga, last, lines(51))) == (409, "too_many_lines")
    expect refusal(amended(olga, elsewhere, lines(1))) == (409, "too_many_lines")

    expect withdrawn(olga, last).status() == 200
    expect amended(olga, last, lines(51)).status() == 200
    expect refusal(reinstated(olga, last)) == (409, "too_many_lines")
  })
}
