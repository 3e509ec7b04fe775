// The card for the container that's being followed.
import icons { Icon }
import ../rules/diary
import ./state

pub view Following() {
  if state.world.diary is some(story) {
    <aside class="following" aria-label="The box that you're following">
      <header>
        <h2>"Box {story.id + 1}"</h2>
        <button class="ghost icon small" aria-label="Stop following" on.click={state.follow(none)}>
          <Icon name={icons.x}/>
        </button>
      </header>
      <ol>
        for index, entry in story.entries key index {
          <li class.full={entry.status.is_full()}>
            <span>{entry.describe()}</span>
            <small>"{diary.whole_days(entry.hours)} d"</small>
          </li>
        }
      </ol>
      <p>{story.summary()}</p>
    </aside>
  }
}
