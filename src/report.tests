import ./flue { Liner }
import ./model
import ./samples { Sample, Stretched, with_top }
import ./decimals { Hundredths, Tenths }

test "heights are exact to the millimeter" {
  expect [0, 1, 1600, 10_000, 12_345].map(meters) == ["0 m", "0.001 m", "1.6 m", "10 m", "12.345 m"]
}

test "temperatures have one decimal, and zero has no sign" {
  expect [43.46, 200.0, -5.3, -0.04].map(celsius) == ["43.5 °C", "200.0 °C", "-5.3 °C", "0.0 °C"]
}

// A smallest step seldom moves a printed result, so the words only differ if they give the option.
test "the words tell apart any two flues or fires, however alike" (sample: Sample) {
  section = sample.house().section()
  (flue, fire) = (section.flue, section.conditions)
  top = flue.top_stretch()
  other_liner = Liner.all[(Int(top.liner) + 1) % Liner.all.size]
  (tenth, hundredth) = (Tenths.units(1), Hundredths.units(1))
  other_moisture = if fire.moisture < 50 { fire.moisture + tenth } else { fire.moisture - tenth }
  (other_flue, other_fire) = each(
    (samples.with_height(flue, flue.height() + 1), fire),
    (with_top(flue, Stretch { ..top, diameter: top.diameter + 1 }), fire),
    (with_top(flue, Stretch { ..top, liner: other_liner }), fire),
    (with_top(flue, Stretch { ..top, insulation: top.insulation + 1 }), fire),
    (flue, Conditions { ..fire, outside: fire.outside - tenth }),
    (flue, Conditions { ..fire, stove_gas: fire.stove_gas + tenth }),
    (flue, Conditions { ..fire, moisture: other_moisture }),
    (flue, Conditions { ..fire, burn_rate: fire.burn_rate + hundredth }),
  )

  expect summary(Section(other_flue, other_fire, section.cell_height)) != summary(section)
}

test "the words for a flue in stretches are a plain model's" (stretched: Stretched) {
  expect summary(stretched.section()) == model.answer(stretched.sample.house(), stretched.lower())
}
