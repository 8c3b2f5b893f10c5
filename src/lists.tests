import json
import keys
import server/scenarios { served_routes }
import ./estate { Team, is_refused, six_weights, skipped_a2, test_keys, with_server }

with scenarios
with Keys, keys.KeyChecks = test_keys()

test "a mistaken filter is refused, and doesn't list everything" {
  with_server(() => {
    team = Team.with_weights(six_weights[..3])
    expect team.add_sample(3, "L-7").status() == 201
    found = team.ravi.get("/weighings?sample=L-7&after=")
    expect found.int_at("items.size") == 1 and found.int_at("items.0.id") == 3

    for (path, name) in [
      ("/weighings?sample=", "sample"),
      ("/weighings?sample_code=L-7", "sample_code"),
      ("/weighings?harvest=1", "harvest"),
      ("/corrections?weighing_id=", "weighing_id"),
      ("/harvests?trial=1", "trial"),
      ("/trials?name=North", "name"),
      ("/accounts?role=admin", "role"),
    ] {
      refused = team.ravi.get(path)
      expect refused.status() == 400 and refused.text_at("error").starts_with("{name}: ")
    }
  })
}

test "an empty or unknown filter has a code, and a value that can't be read is only named" {
  with_server(() => {
    ravi = Team.with_weights(six_weights).ravi
    expect is_refused(ravi.get("/weighings?sample="), 400, "empty_filter")
    expect is_refused(ravi.get("/weighings?sample_code=L-7"), 400, "unknown_filter")
    for (query, name) in [
      ("limit=0", "limit"),
      ("limit=101", "limit"),
      ("status=lost", "status"),
      ("harvest_id=1&harvest_id=2", "harvest_id"),
    ] {
      refused = ravi.get("/weighings?{query}")
      expect refused.status() == 400 and refused.text_at("field") == name
      expect json.parse(refused.body).at("code").opt_text() is none
    }
  })
}

// Each filter has a value that no row has.
const filters: List<(Text, Text, Text)> = [
  ("/harvests", "trial_id", "9"),
  ("/weighings", "harvest_id", "9"),
  ("/weighings", "status", "held"),
  ("/weighings", "plot", "Z9"),
  ("/weighings", "sample", "L-9"),
  ("/corrections", "harvest_id", "9"),
  ("/corrections", "weighing_id", "9"),
  ("/corrections", "status", "rejected"),
]

test "each name in any list's query either narrows the list, or is refused by name" {
  with_server(() => {
    team = Team.with_weights([100, 200])
    expect team.propose(skipped_a2).status() == 201
    reads = served_routes().filter(((method, path)) => method == "GET" and not path.contains(":"))
    lists = reads.map(((_, path)) => path).filter(path => path != "/healthz")
    expect lists.size >= 5

    for list in lists {
      expect team.ravi.get("{list}?&after=&limit=1&").int_at("items.size") == 1
      expect team.ravi.get("{list}?limit=").status() == 400
      for (_, filter, value) in filters {
        for name in [filter, filter.upper_ascii(), "{filter}s", "{filter}[]", "after_{filter}"] {
          is_taken = filters.has((list, name, value))

          // An escape in a name doesn't make it another.
          sent = "%{Int(name[0]).hex(2)}{name[1..].percent_encode()}"
          for ending in ["={value}", "=", ""] {
            reply = team.ravi.get("{list}?limit=5&{sent}{ending}")
            if is_taken and ending.size > 1 {
              expect reply.int_at("items.size") == 0
            } else {
              expect reply.status() == 400 and reply.text_at("error").starts_with("{name}: ")
            }
          }
        }
      }
    }
  })
}
