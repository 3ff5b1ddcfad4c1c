// What this version saves, and how one tab's work is put together with another's.
import json { Json }
import ./level { LawnName }
import ./sheet { Sheet }

// What the player has changed since some moment. What isn't here is as it was, and each lawn goes
// by its slug. What's saved is all the changes since the old notebook.
pub data Changes {
  last_opened: Text? = none,
  sheets: Map<Text, Sheet> = Map(),
  // The lawns that have been solved, even if they've been started again.
  solved: Set<Text> = Set(),
  // Whether the player would rather fill in every year by hand.
  is_by_hand: Bool? = none,
  // Whether the player would rather do without the labels.
  hides_ages: Bool? = none,
}

Changes is Json

pub fn Changes.keep(edit self, name: LawnName, sheet: Sheet, is_solved: Bool) {
  // A lawn that has been solved stays solved, even if it's started again.
  claim every slug in old @solved { @solved.has(slug) }

  // This lawn's years and notes are kept, and no other lawn's are touched or counted as solved.
  claim @sheets.get(name.slug()) == sheet
  claim every slug: Text {
    slug == name.slug() or @sheets.get(slug) == (old @sheets).get(slug)
  }

  claim if is_solved { @solved.has(name.slug()) }
  claim every slug in @solved {
    (old @solved).has(slug) or (is_solved and slug == name.slug())
  }

  @sheets[name.slug()] = sheet
  if is_solved { @solved.add(name.slug()) }
}

// These changes, with later ones laid over them.
pub fn Changes.then(self, later: Changes) -> Changes {
  // Every lawn that was changed later is kept whole, and no other lawn is touched.
  claim every slug: Text {
    result.sheets.get(slug)
      == if later.sheets.has(slug) { later.sheets.get(slug) } else { @sheets.get(slug) }
  }

  claim every slug: Text {
    result.solved.has(slug) == (@solved.has(slug) or later.solved.has(slug))
  }

  var both = Changes {
    ..self,
    last_opened: later.last_opened else @last_opened,
    is_by_hand: later.is_by_hand else @is_by_hand,
    hides_ages: later.hides_ages else @hides_ages,
  }

  for slug, sheet in later.sheets { both.sheets[slug] = sheet }
  for slug in later.solved { both.solved.add(slug) }
  both
}

// These changes couldn't be saved, and what's saved has since gone from `before` to `now`. They
// give way wherever another tab has changed the same lawn or switch.
pub fn Changes.give_way(edit self, before: Changes, now: Changes) {
  // Unsaved work is given up only for other work on the same lawn, and a win never is.
  claim every slug, sheet in old @sheets {
    if not now.sheets.has(slug) or now.sheets.get(slug) == before.sheets.get(slug) {
      @sheets.get(slug) == sheet
    }
  }

  claim @solved == old @solved

  // Saving what's left undoes nothing that the other tab put on a lawn.
  claim every slug, sheet in now.sheets {
    if before.sheets.get(slug) != sheet { now.then(self).sheets.get(slug) == sheet }
  }

  @sheets.retain(
    (slug, _) => now.sheets.get(slug) is not some(sheet) or before.sheets.get(slug) == sheet
  )
  if now.is_by_hand != before.is_by_hand { @is_by_hand = none }
  if now.hides_ages != before.hides_ages { @hides_ages = none }
}
