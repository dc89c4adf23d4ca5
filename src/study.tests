import sim

const route = `{"stops": 3, "riders_per_hour": 9, "cars_per_hour": 0}`

fn with_plans(plans: Str) -> Text { `{"route": ` + route + `, "plans": [` + plans + "]}" }

fn refusal(plans: Str) -> Text {
  _ = parse(with_plans(plans)) catch e { return "{e}" }
  "accepted"
}

test "a plan needs only a name and a headway" {
  study = parse(with_plans(`{"name": "a", "headway_minutes": 7.5}`))
  expect study.route.stops == 3
  expect study.plans == [Plan { name: "a", headway_minutes: 7.5 }]
}

test refusal {
  ""                                        => "there must be at least one plan"
  `{"name": "a"}`                           => `"plans[0].headway_minutes": is needed`
  `{"name": " ", "headway_minutes": 5}`     => `"plans[0].name": can't be blank`
  `{"name": "a", "headway_minutes": 0}`     => `"plans[0].headway_minutes": must be 0.1 to 1440`
  `{"name": "a", "headway_minutes": "NaN"}` => `"plans[0].headway_minutes": must be 0.1 to 1440`
}

expect refusal(`{"name": "a", "headway_minutes": 5, "capacity": 0}`)
  == `"plans[0].capacity": must be at least 1`

expect refusal(`{"name": "a", "headway_minutes": 5, "buslane": true}`).contains("buslane")

expect refusal(`{"name": "a", "headway_minutes": 5}, {"name": "a ", "headway_minutes": 6}`)
  == "two plans have the same name"

test "a cost is a whole number from 0 to a billion, and any other is refused by its field's name" {
  field = each("cost_per_trip", "cost_per_day")
  (number, problem) = each(
    ("0", ""),
    ("1000000000", ""),
    ("-1", "must be 0 to 1000000000"),
    ("1000000001", "must be 0 to 1000000000"),
    ("1.5", "must be a whole number"),
    ("1e30", "can't have an exponent"),
    ("99999999999999999999", "is out of range"),
  )

  expect refusal(`{"name": "a", "headway_minutes": 5, ` + "\"{field}\": {number}}")
    == if problem == "" { "accepted" } else { "\"plans[0].{field}\": {problem}" }
}

fn refusal_of_names(first: Str, second: Str) -> Text {
  plans = [first, second].map(name => json.encode(Plan { name, headway_minutes: 5.0 }))
  refusal(plans.join(", "))
}

test "names that the table can't tell apart are refused" {
  (first, second) =
    each(("caf\u{e9}", "cafe\u{301}"), ("bus lane", "bus\u{a0}lane"), ("a\u{1}", "a\u{2}"))
  expect refusal_of_names(first, second) == "two plans have the same name"
}

expect refusal(`{"name": "\u200e", "headway_minutes": 5}`) == `"plans[0].name": can't be blank`

// Each row has some ways to type what a reader takes for the same thing.
const spellings: List<List<Text>> = [
  ["", "\u{200b}", "\u{200e}", "\u{ad}", "\u{1}", "\u{202e}", "\u{fffd}"],
  [" ", "\u{a0}", "\u{2009}"],
  ["\u{e9}", "e\u{301}", "e\u{200e}\u{301}"],
  ["e"],
  ["E"],
]

type Letter = Int where 0 <= it < spellings.size

fn typed(letters: [Letter]) -> Text {
  letters.map(letter => sim.one_of(spellings[letter])).join("")
}

fn seen(letters: [Letter]) -> Text { letters.map(letter => spellings[letter][0]).join("").trim() }

test "names are accepted exactly if they can be seen and told apart" (
  shared: List<Letter>,
  ends: [Letter; 2],
) {
  (first, second) = (shared + [ends[0]], shared + [ends[1]])
  plans = [first, second].map(letters => {
    `{"headway_minutes": 5, "name": ` + json.encode(typed(letters)) + "}"
  })

  are_clear = seen(first) != "" and seen(second) != "" and seen(first) != seen(second)
  expect (refusal(plans.join(", ")) == "accepted") == are_clear
}
