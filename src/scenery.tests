// His hints are proved true of the lane, which is no use unless the player is shown the same lane.
import random
import ./lane { Season, Side }

table sign_of(weather: Weather) -> Str {
  :rain => "Rain is coming"
  :heat => "so hot"
  :cold => "a frost"
  :wind => "The wind"
  :fog  => "The fog"
  :mud  => "solid mud"
  :fine => "lovely day"
}

test "each farmer's paragraph has his own facts" (seed: u32, season: Season, errand: Errand?) {
  var rng = random.new(seed)
  scene = lane.draw(edit rng, season, errand)
  paragraphs = describe(scene).split_text("\n\n").map(block => block.replace("\n", " "))
  [heading, weather, yours, his] = paragraphs else panic("not four paragraphs")
  expect heading.lower_ascii().contains(season.name)
  expect Weather.all.filter(kind => weather.contains(sign_of(kind))) == [scene.sky]

  for side in Side.all {
    told = if side is :player { yours } else { his }
    tractor = scene.tractor(side)
    expect told.contains(tractor.load.sight) and told.contains(tractor.load.name)
    expect told.contains("gate is {tractor.yards_to_gate} yards behind")
    expect told.contains("steep hill") == (scene.hill_behind == side)
    expect told.contains("no cab") == (scene.without_cab == side)
  }

  expect yours.contains(errand?.name else "nowhere to be")
  expect his.contains(if scene.neighbor.errand is none { "slippers" } else { "a tie" })
}
