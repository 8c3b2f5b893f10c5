import keys
import server/scenarios
import ./estate {
  Team, list_of, moves_in, shifting, six_weights, skipped_a2, swapping, test_keys, with_server,
}

with scenarios
with Keys, keys.KeyChecks = test_keys()

test "one slip is shown as both `slip` and `slips`, whichever it was sent as" {
  with_server(() => {
    team = Team.with_weights(six_weights)
    for fields in [
      `"slip":` + skipped_a2,
      `"slips":` + list_of([skipped_a2]),
      `"slips":null,"slip":` + skipped_a2,
      `"slip":null,"slips":` + list_of([skipped_a2]),
    ] {
      proposed = team.sita.post("/harvests/1/corrections", `{"reason":"Skipped.",` + fields + "}")
      expect proposed.status() == 201 and proposed.json_at("slip") == skipped_a2
      expect proposed.json_at("slips") == "[{skipped_a2}]"
    }
  })
}

test "a request has either `slip`, or 1 to 20 `slips`" {
  with_server(() => {
    team = Team.with_weights(six_weights)
    requests: List<List<Text>> = [
      [],
      [`"slip":null`, `"slips":null`],
      [`"slips":[]`],
      [`"slips":` + list_of(List.filled(21, swapping("A1", "A2")))],
      [`"slip":` + skipped_a2, `"slips":` + list_of([skipped_a2])],
    ]
    for fields in requests { expect team.refused_alike(fields).status() == 400 }
    expect team.refused_alike([]).body == `{"error":"slip: is needed","field":"slip"}`

    unread =
      team.refused_alike([`"slips":` + list_of([skipped_a2, `{"kind":"shift","from":"A1"}`])])
    expect unread.status() == 400 and unread.text_at("field") == "slips[1].by"

    expect team.refused_alike([`"slip":1`, `"extra":1`]).text_at("field") == "slip"

    twenty = List.filled(19, swapping("A1", "A2")) + [shifting("B1")]
    expect moves_in(team.propose_all(twenty)) == "1 A1>A2, 2 A2>A1, 6 B1>-"
  })
}
