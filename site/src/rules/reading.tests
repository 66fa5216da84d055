import ./samples { sample_plan }
import ./starter { starter_plan }

test "whatever is saved reads back" (saved: Saved) {
  expect read_saved(json.encode(saved)) == Reading { saved }
}

test "a plan that breaks the rules isn't read" {
  text = json.encode(Saved { plans: [starter_plan(:calm)] })
  expect read_saved(text)?.saved.plan() == starter_plan(:calm)
  for (sound, broken) in [
    (`"buy_price":4`, `"buy_price":0`),
    (`"cargo":0`, `"cargo":16`),
    (`"guesthouse"`, `"reed_end"`),
  ] {
    expect read_saved(text.replace(sound, broken)) is none
  }
}

test "a round of four stops is read in every season but Low water" {
  season = each(Season.all)
  text = json.encode(Saved { plans: [starter_plan(:calm)] }).replace("calm", season.name)
  expect (read_saved(text) is none) == (season == :low_water)
}

// Ways to damage one plan that leave the text around it whole.
fn damage(text: Str, way: Int) -> Text {
  match way {
    0 => text.replace(`"buy_price":`, `"buy_price":-`)
    1 => text.replace(`"cargo":`, `"cargo":99999999999999999999`)
    2 => text.replace(`"marks_down":`, `"marks_down":"no","was":`)
    3 => text.replace(`"season":"`, `"season":"x`)
    4 => text.replace(`"season":`, `"seasons":`)
    5 => text.replace(`"canoes":[`, `"canoes":[{},`)
    6 => text.replace(`"canoes":`, `"canoes":1,"canoes":`)
    7 => "null"
    else => "\{}"
  }
}

test "whichever plans are damaged, and however, just the others are read" {
  (way, seed) = (each(0..9), each(0..2))
  var seasons = copy Season.all, sound = List<Plan>(), texts = List<Text>()
  if seed == 1 { seasons.reverse() }
  for season in seasons {
    plan = sample_plan(:choosy, seed, season)
    is_sound = each(true, false)
    if is_sound { sound.push(plan) }
    texts.push(if is_sound { json.encode(plan) } else { damage(json.encode(plan), way) })
  }

  found = read_saved("\{\"season\":\"harmattan\",\"plans\":[{texts.join(",")}]}")
  if sound.is_empty() {
    expect found is none
  } else {
    expect found
      == Reading { saved: Saved { season: :harmattan, plans: sound }, lost: 4 - sound.size }
  }
}

test "damage to the choice of season loses no plan" {
  plans = Season.all.map(season => sample_plan(:choosy, 0, season))
  choice = each(
    `"season":"moon",`,
    `"season":3,`,
    `"season":null,`,
    `"season":"calm","season":"hyacinth",`,
    "",
  )
  expect read_saved("\{{choice}\"plans\":{json.encode(plans)}}")
    == Reading { saved: Saved { season: :calm, plans } }
}
