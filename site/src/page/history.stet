// A chart of where the containers have been. Its bands always add up to the same height.
import ../rules/containers { container_count }
import ./state

const width = 1000

pub view History() {
  live days = state.report.censuses
  live now = state.report.census

  <section class="history" aria-label="Where the boxes are">
    <header>
      <h2>"Where the {container_count} boxes are"</h2>
      <small>"last {@days.size / 7} weeks"</small>
    </header>
    <div class="plot">
      <svg viewBox="0 0 {width} {container_count}" preserveAspectRatio="none" aria-hidden="true">
        <polygon class="east" points={outline(@days.map(day => day.west + day.at_sea + day.east))}/>
        <polygon class="at-sea" points={outline(@days.map(day => day.west + day.at_sea))}/>
        <polygon class="west" points={outline(@days.map(day => day.west))}/>
      </svg>
      <ul class="legend">
        <li><i class="full"></i><b>"{@now.full}"</b>" full"</li>
        <li><i class="east"></i><b>"{@now.east}"</b>" empty, east and isles"</li>
        <li><i class="at-sea"></i><b>"{@now.at_sea}"</b>" empty, at sea"</li>
        <li><i class="west"></i><b>"{@now.west}"</b>" empty, west"</li>
      </ul>
    </div>
  </section>
}

// The corners of the area under these heights.
fn outline(heights: [Int]) -> Text {
  var points = "{width},{container_count} 0,{container_count}"
  for day, height in heights {
    points.add(" {day * width / max(heights.size - 1, 1)},{container_count - height}")
  }

  points
}

expect outline([20, 720, 0]) == "1000,720 0,720 0,700 500,0 1000,720"
