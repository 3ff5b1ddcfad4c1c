// The links that lead to other lawns.
import icons { Icon }
import ./rules/level { LawnName, Level }
import ./session

pub view Levels() {
  <nav class="levels" aria-label="Levels">
    for kind in Level.all {
      name = if kind == session.wanted.level {
        session.wanted
      } else {
        session.saver.progress.first_unsolved(kind)
      }
      <a href="?lawn={name.slug()}" aria-current={if kind == session.wanted.level { "page" }}>
        <span>{kind.title}</span>
        solved = session.saver.progress.solved_count(kind)
        <small>
          {kind.fungi.with_noun("ring", "rings")}
          if solved > 0 { <span class="solved">" · {solved} solved"</span> }
        </small>
      </a>
    }
  </nav>
}

pub view Heading(name: LawnName) {
  <div class="heading">
    <h2>{name.title()}</h2>
    if session.saver.progress.has_solved(name) { <span class="badge success">"Solved"</span> }
    <span class="end"></span>
    if name.plus(-1) is some(before) {
      <a
        class="button icon ghost"
        href="?lawn={before.slug()}"
        aria-label="The lawn before"
        data-tip="The lawn before"
      >
        <Icon name={icons.chevron_left}/>
      </a>
    }
    if name.plus(1) is some(after) {
      <a
        class="button icon ghost"
        href="?lawn={after.slug()}"
        aria-label="The lawn after"
        data-tip="The lawn after"
      >
        <Icon name={icons.chevron_right}/>
      </a>
    }
  </div>
}

// After a lawn is solved, the player can go on to a harder level or stay on this one.
pub view Onward(name: LawnName) {
  live another = session.saver.progress.unsolved_from(name)

  <div class="onward">
    if Level.all.get(Int(name.level) + 1) is some(harder) {
      <a class="button primary" href="?lawn={session.saver.progress.first_unsolved(harder).slug()}">
        "On to the {harder.title}"
      </a>
    }
    if @another != name {
      <a class="button" href="?lawn={@another.slug()}">"Another {name.level.title}"</a>
    }
  </div>
}
