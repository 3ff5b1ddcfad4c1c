import random
import ./helpers { explanations, sketch }
import ./hex

fn all_showing(ground: Lawn, spores: [Year?], now: Year) -> List<Clue?> {
  growth.grow(ground, spores, now).map(soil => some(clues.appearance(soil, now)))
}

test "a whole ring has one explanation, and a lone mushroom has several" {
  (ground, spores) = sketch([". . .", ". . . .", ". . 1 . .", ". . . .", ". . ."])
  seen = all_showing(ground, spores, 3)
  expect search(ground, 3, seen, spores, 1000) is :no_rival
  lone: List<Clue?> = List.filled_by(seen.size, cell => if cell == 0 { seen[0] } else { none })
  expect search(ground, 3, lone, spores, 1000) is :rival(_)
}

test "a search that runs out of tries doesn't call the answer unique" {
  (ground, spores) = sketch([". . .", ". . . .", ". . 1 . .", ". . . .", ". . ."])
  expect search(ground, 3, all_showing(ground, spores, 3), spores, 1) is :gave_up
}

test "a rival is found even if only a barren cell keeps it from the untouched ground" {
  (ground, spores) = sketch([". . .", "# . # #", ". 1 1 . .", ". . . .", ". . ."])
  seen = all_showing(ground, spores, 3)
  (_, wrong) = sketch([". . .", "# . # #", "1 . . . 1", ". . . .", ". . ."])
  expect search(ground, 3, seen, wrong, 1000) == :rival(spores)
}

test "the search agrees with trying every way to plant a small, stony lawn" {
  var rng = random.new(each(0..60))
  ground = Lawn(2, stones: rng.sample(hex.within(2), 5))
  now = Year(rng.between(2, 4))
  var sown = growth.no_spores(ground)
  for _ in 0..rng.between(1, 3) {
    sown[rng.below(ground.size())] = Year(rng.between(1, now - 1))
  }

  history = growth.grow(ground, sown, now)
  var answer = growth.no_spores(ground), seen = List<Clue?>()
  for start in growth.starts(history) { answer[start.cell] = start.year }
  for soil in history {
    seen.push(match (rng.below(4), soil.year()) {
      (0, _) => none
      (1, some(year)) => Clue.dated(year)
      else => clues.appearance(soil, now)
    })
  }

  all = explanations(ground, now, seen, growth.no_spores(ground), growth.spore_count(answer))
  match search(ground, now, seen, answer, 100_000) {
    :no_rival => expect all == [answer]
    :rival(other) => expect other != answer and all.has(other)
    :gave_up => panic("the budget is more than there are ways to plant")
  }
}
