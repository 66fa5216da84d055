import ./samples { sample_plan }

// Ways to damage one plan that leave the text around it whole.
fn damage(text: Str, way: Int) -> Text {
  match way {
    0 => text.replace(`"buy_price":`, `"buy_price":-`)
    1 => text.replace(`"cargo":`, `"cargo":99999999999999999999`)
    2 => text.replace(`"marks_down":`, `"marks_down":"no","was":`)
    3 => text.replace(`"season":"`, `"season":"x`)
    4 => text.replace(`"season":`, `"seasons":`)
    5 => text.replace(`"canoes":[`, `"canoes":[{},`)
    6 => text.replace(`"canoes":`, `"canoes":1,"canoes":`)
    7 => "null"
    else => "\{}"
  }
}

test "whichever plans are damaged, and however, just the others are read" {
  (way, seed) = (each(0..9), each(0..2))
  var seasons = copy Season.all, sound = List<Plan>(), texts = List<Text>()
  if seed == 1 { seasons.reverse() }
  for season in seasons {
    plan = sample_plan(:choosy, seed, season)
    is_sound = each(true, false)
    if is_sound { sound.push(plan) }
    texts.push(if is_sound { json.encode(plan) } else { damage(json.encode(plan), way) })
  }

  found = read_saved("\{\"season\":\"harmattan\",\"plans\":[{texts.join(",")}]}")
  if sound.is_empty() {
    expect found is none
  } else {
    expect found?.plans == sound and found?.season == Season.harmattan
  }
}

test "damage to the choice of season loses no plan" {
  plans = Season.all.map(season => sample_plan(:choosy, 0, season))
  choice = each(`"season":"moon",`, `"season":3,`, `"season":null,`, "")
  expect read_saved("\{{choice}\"plans\":{json.encode(plans)}}") == Saved { season: :calm, plans }
}
