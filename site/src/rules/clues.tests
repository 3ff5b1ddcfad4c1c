// Which of five kinds of soil a clue fits, in year 4.
fn fitting(clue: Clue) -> List<Bool> {
  soils: List<Soil> = [:untouched, :used(2, 0), :used(4, 0), :barren(2), :barren(4)]
  soils.map(soil => clue.fits(soil, 4))
}

expect fitting(:untouched) == [true, false, false, false, false]
expect fitting(:mushrooms) == [false, false, true, false, false]
expect fitting(:spent) == [false, true, false, true, true]
expect fitting(:dated(2)) == [false, true, false, true, false]
expect fitting(:dated(3)) == [false, false, false, false, false]

expect all_fit([none, :mushrooms], [:untouched, :used(4, 0)], 4)
expect not all_fit([:spent, :mushrooms], [:untouched, :used(4, 0)], 4)
