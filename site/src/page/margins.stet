// What's written in the corners of the map: its title, the date and speed, and a key.
import icons { Icon }
import ../rules/calendar { day_hours, week_hours, year_weeks }
import ./help
import ./logbook/panel
import ./state { Speed }

const day_names: List<Text> = ["Mon", "Tue", "Wed", "Thu", "Fri", "Sat", "Sun"]

fn date_at(hour: Int) -> Text {
  week = hour / week_hours
  "Year {week / year_weeks + 1}, week {week % year_weeks + 1}"
}

expect date_at(0) == "Year 1, week 1" and date_at(53 * week_hours) == "Year 2, week 2"

pub view Title() {
  <hgroup class="corner title">
    <h1>"Where the " <em>"Empties"</em> " Go"</h1>
    <p>"Full boxes cross the ocean. Hollow ones have to come back."</p>
  </hgroup>
}

pub view Clock() {
  live hour = state.report.hour

  <div class="corner clock">
    <div class="row">
      <time>"{date_at(@hour)} " <small>{day_names[@hour % week_hours / day_hours]}</small></time>
      <div class="segmented" role="group" aria-label="Speed">
        for speed in Speed.all { <SpeedButton speed={speed}/> }
      </div>
      <button
        class="ghost icon small"
        aria-label="Help"
        data-tip="How it works"
        on.click={help.open()}
      >
        <Icon name={icons.info}/>
      </button>
    </div>
    <div class="row news">
      <p role="status" class.unusual={state.report.season != :steady}>{state.report.season.news}</p>
      <panel.Button/>
    </div>
  </div>
}

view SpeedButton(speed: Speed) {
  <button
    class="icon small"
    aria-label={speed.title}
    data-tip={speed.title}
    aria-pressed={state.speed == speed}
    on.click={state.set_speed(speed)}
  >
    match speed {
      :paused => <Icon name={icons.pause}/>
      :normal => <Icon name={icons.play}/>
      :fast => <Icon name={icons.fast_forward}/>
    }
  </button>
}

pub view Key() {
  <ul class="corner key wide-only">
    <li><i class="full-wake"></i>"Wake of full boxes"</li>
    <li><i class="hollow-wake"></i>"Wake of empties"</li>
    <li>
      <span><i class="box full"></i><i class="box"></i></span>
      "Full and empty, in its last exporter's color"
    </li>
  </ul>
}

pub view Hints() {
  <ul class="corner hints">
    <li><b>"Tap a box"</b>" to follow it"</li>
    <li><b>"Drag a tag"</b>" up or down to change its trade"</li>
    <li><b>"Drag from port to port"</b>" to draw a new service"</li>
  </ul>
}
