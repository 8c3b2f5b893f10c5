import keys
import random { Rng }
import tasks
import unicode
import server/scenarios { Reply }
import ./estate {
  Team, dashes, is_refused, listed, pushing_off, race, six_weights, statuses_of, test_keys,
  with_server,
}

with scenarios
with Keys, keys.KeyChecks = test_keys()

test "the laboratory finds a weighing, with its notes, by a sample's code" {
  with_server(() => {
    team = Team.with_harvest()
    for plot in ["A1", "A2"] { expect team.weigh(plot, 100).status() == 201 }
    expect team.add_sample(2, "L-7").status() == 201
    expect team.add_sample(1, "L-7").text_at("code") == "code_taken"
    expect team.add_note(2, `wet, "coarse"`).status() == 201
    expect team.sita.post("/weighings/2/notes", `{"text":"blister blight"}`).status() == 201

    found = team.sita.get("/weighings?sample=L-7")
    expect found.int_at("items.size") == 1 and found.text_at("items.0.plot") == "A2"
    expect found.json_at("items.0.samples") == `["L-7"]`
    expect found.json_at("items.0.notes") == `["wet, \"coarse\"","blister blight"]`
    expect team.sita.get("/weighings?sample=L-8").int_at("items.size") == 0
  })
}

test "samples and notes need a weighing, which has room for 20 of each" {
  with_server(() => {
    team = Team.with_harvest()
    expect team.weigh("A1", 100).status() == 201
    for (kind, field) in [("samples", "code"), ("notes", "text")] {
      for count in 1..=21 {
        body = json.object().put(field, "n{count}").finish()
        expect team.ravi.post("/weighings/2/{kind}", body).status() == 404
        added = team.ravi.post("/weighings/1/{kind}", body)
        expect if count <= 20 {
          added.status() == 201
        } else {
          is_refused(added, 409, "too_many_{kind}")
        }
      }
    }
  })
}

test "a code has up to 80 characters, and a note has up to 1,000 and isn't blank" {
  with_server(() => {
    team = Team.with_weights(six_weights)
    expect team.add_sample(1, "é".repeat(80)).status() == 201
    expect team.add_sample(1, "é".repeat(81)).status() == 400
    expect team.add_note(1, "é".repeat(1000)).status() == 201
    for note in ["é".repeat(1001), " "] { expect team.add_note(1, note).status() == 400 }
  })
}

test "a sample stays with a mistyped weight, and doesn't pass to the one that replaces it" {
  with_server(() => {
    team = Team.with_weights(six_weights)
    expect team.add_sample(2, "L-7").status() == 201
    team.correct(pushing_off("A2"))
    expect team.weigh("A2", 750).json_at("samples") == "[]"

    expect team.weighings_with("L-7") == [2]
    found = team.sita.get("/weighings?sample=L-7")
    expect found.text_at("items.0.status") == "held" and found.int_at("items.0.grams") == 700
    expect found.text_at("items.0.recorded_plot") == "A2"
    expect team.grams() == [2100, 1850, 1800, 700]
  })
}

// ## Codes that read the same

test "a sample is known however its code is typed" {
  with_server(() => {
    team = Team.with_weights(six_weights[..3])
    expect team.add_sample(3, "L-7").status() == 201
    for code in ["l-7", "L-7\u{200b}"] {
      refused = team.add_sample(1, code)
      expect is_refused(refused, 409, "code_taken")
    }

    for code in ["L7", "L-07"] { expect team.add_sample(1, code).status() == 201 }

    found = team.sita.get("/weighings?sample=l-7")
    expect found.int_at("items.size") == 1 and found.int_at("items.0.id") == 3
    expect found.json_at("items.0.samples") == `["L-7"]`
  })
}

test "a sample is known whichever dash its code has" {
  with_server(() => {
    team = Team.with_weights(six_weights[..3])
    expect team.add_sample(3, "L-7").status() == 201
    for code in ["L\u{2011}7", "L\u{2013}7", "L\u{2212}7"] {
      refused = team.add_sample(1, code)
      expect is_refused(refused, 409, "code_taken")
      expect team.weighings_with(code) == [3]
    }

    for code in ["L7", "L 7", "L--7"] { expect team.add_sample(1, code).status() == 201 }
  })
}

test "a code with nothing visible in it is refused, as an empty one is" {
  with_server(() => {
    team = Team.with_weights([1200])
    empty = team.add_sample(1, "")
    expect empty.status() == 400
    for code in ["\u{200b}", "\u{1}", "\u{feff} \u{ad}"] {
      refused = team.add_sample(1, code)
      expect refused.status() == 400 and refused.body == empty.body
    }
  })
}

// Returns one of the ways to type a code that reads like this one.
fn misspelled(edit rng: Rng, reading: Str) -> Text {
  gaps = [" ", "  ", "\t", "\u{a0}", "\u{3000}", " \u{200b} "]
  unseen = "\u{1}\u{ad}\u{200b}\u{200d}\u{2060}\u{fe0f}\u{feff}".char_list()
  var typed = ""
  for char in reading.chars {
    if rng.below(6) == 0 { typed.push_char(unseen[rng.below(unseen.size)]) }
    letter: Text = match char {
      ' ' => gaps[rng.below(gaps.size)]
      '-' => "{dashes.char_list()[rng.below(dashes.char_count())]}"
      'é' if rng.below(2) == 0 => "e\u{301}"
      else => "{char}"
    }

    typed.add(if rng.below(2) == 0 { unicode.upper(letter) } else { letter })
  }

  if rng.below(6) == 0 { typed.push_char(unseen[rng.below(unseen.size)]) }
  typed
}

test "each code is on one weighing of the estate, as it was sent, and any spelling finds it" (
  seed: u64,
) {
  set_time_limit(5m)
  readings = [
    "l-7", "l--7", "l7", "l 7", "l-07", "l_7", "l%", "thé 9", "the 9", "ж²", "ж2", "තේ", "ත",
  ]
  with_server(() => {
    team = Team.with_weights([1200, 700])
    expect team.next_week(listed(["A1"])).weigh("A1", 5).int_at("id") == 3

    // For each reading, the weighing that got it first, and how it was typed then.
    var rng = random.new(seed), owners = Map<Text, (Int, Text)>()
    for _ in 0..20 {
      reading = readings[rng.below(readings.size)]
      (id, typed) = (1 + rng.below(3), misspelled(edit rng, reading))
      added = team.add_sample(id, typed)
      if owners.has(reading) {
        expect is_refused(added, 409, "code_taken")
      } else {
        expect added.status() == 201
        owners[reading] = (id, typed)
      }
    }

    for reading in readings {
      found = team.sita.get("/weighings?sample={misspelled(edit rng, reading).percent_encode()}")
      expect found.int_at("items.size") == if owners.has(reading) { 1 } else { 0 }
      (id, typed) = owners.get(reading) else continue
      expect found.int_at("items.0.id") == id
      expect json.decode<List<Text>>(found.json_at("items.0.samples")).has(typed)
    }
  })
}

test "of two matching codes that arrive at once, just one is accepted" {
  codes = ["L-7", each("l-7", "L-7")]
  with_server(() => {
    team = Team.with_weights([1200, 700])
    replies = race(2, i => team.add_sample(i + 1, codes[i]))
    expect statuses_of(replies).sorted() == [201, 409]
    for i, reply in replies {
      is_accepted = reply.status() == 201
      expect is_accepted or reply.text_at("code") == "code_taken"
      expect team.sita.get("/weighings/{i + 1}").int_at("samples.size")
        == if is_accepted { 1 } else { 0 }
    }
  })
}
