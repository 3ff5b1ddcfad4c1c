// The clashes on a game's lawn, and all that they may go by.
part of game

// What the player can see in each cell, in the present year.
pub fn Game.sights(self) -> List<Sight> {
  claim result.size == @puzzle.lawn.size()
  claim every cell, sight in result {
    sight.clue == @puzzle.clues[cell]
      and sight.written == @theory.written[cell]
      and every note: Note {
        sight.notes.has(note)
          == (@notes.has((Size(cell), note)) and (note is :barren or sight.written is none))
      }
  }

  List.filled_by(@puzzle.lawn.size(), cell => {
    written = @theory.written[cell]
    Sight { clue: @puzzle.clues[cell], written, notes: notes.visible(@notes, cell, written) }
  })
}

// They go only by what the player can see, and the number of fungi that the level is known to have.
pub fn Game.clashes(self) -> List<Clash?> {
  spec seen = Seen {
    lawn: @puzzle.lawn,
    now: @puzzle.now,
    fungi: Size(@puzzle.name.level.fungi),
    sights: @sights(),
  }

  claim result.size == @puzzle.lawn.size()
  claim every cell, clash in result { clashes_spec.is_lowest_clash(seen, cell, clash) }

  clashes.find(@puzzle.lawn, @puzzle.now, @puzzle.fungus_count(), @sights())
}
