// The links that lead to other lawns.
import icons { Icon }
import ./rules/level { LawnName, Level }
import ./session

pub view Levels() {
  <nav class="levels" aria-label="Levels">
    for kind in Level.all {
      name = if kind == session.wanted.level {
        session.wanted
      } else {
        LawnName { level: kind, number: 1 }
      }
      <a href="?lawn={name.slug()}" aria-current={if kind == session.wanted.level { "page" }}>
        <span>{kind.title}</span>
        <small>{kind.fungi.with_noun("ring", "rings")}</small>
      </a>
    }
  </nav>
}

pub view Heading(name: LawnName) {
  <div class="heading">
    <h2>{name.title()}</h2>
    if name.plus(-1) is some(before) {
      <a
        class="button icon ghost"
        href="?lawn={before.slug()}"
        aria-label="The lawn before"
        data-tip="The lawn before"
      >
        <Icon name={icons.chevron_left}/>
      </a>
    }
    if name.plus(1) is some(after) {
      <a
        class="button icon ghost"
        href="?lawn={after.slug()}"
        aria-label="The lawn after"
        data-tip="The lawn after"
      >
        <Icon name={icons.chevron_right}/>
      </a>
    }
  </div>
}
