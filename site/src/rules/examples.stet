// Surveys to start from.
import ./mill { Mill }
import ./sighting { Sighting }
import ./stem { Trunk }
import ./survey { Survey }

// These are three views of one tree, which is about 27.5 m tall.
pub table Example | label: Str       | sighting: Sighting {
  uphill          | "Base below eye" | level(2400, base: -140, top: 419)
  downhill        | "Base above eye" | level(2400, base: 90, top: 525)
  close           | "Too close"      | level(700, base: -140, top: 748)
}

fn level(distance: sighting.Distance, base: sighting.Angle, top: sighting.Angle) -> Sighting {
  Sighting { distance, tape: :level, base, top }
}

pub const first_survey = Survey {
  sighting: Example.uphill.sighting,
  trunk: Trunk { girth: 1600, taper: 110, crown: 35 },
  mill: Mill { lengths: [410, 470, 530], minimum: 140, trim: 10, stump: 30 },
  error: 10,
}

pub table TaperPreset | label: Str | taper: stem.Taper {
  slender             | "Slender"  | 70
  average             | "Average"  | 110
  stout               | "Stout"    | 170
}

pub const usual_lengths: List<mill.Length> = [250, 300, 370, 400, 410, 470, 490, 500, 530, 600]

expect Example.all.map(example => example.sighting.span()) == [2752, 2748, 2751]
