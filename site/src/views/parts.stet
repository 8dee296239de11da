// Small pieces that several screens draw.
import unicode
import ../rules/changes { Status }

pub view CoverageBar(percent: Int) {
  <span class="coverage-bar">
    <span class="track"><span style.width="{percent}%"></span></span>
    "{percent}%"
  </span>
}

pub view StatusBadge(status: Status) {
  <span
    class="badge live-status"
    class.success={status == :is_live}
    class.warning={status == :changed}
  >
    {status.label}
  </span>
}

pub view AppIcon(name: Str, id: Int) {
  <span
    class="app-icon"
    aria-hidden="true"
    style.background-color="hsl({id % 360 * 137 + 95} 42% 40%)"
  >
    {unicode.upper(unicode.first_graphemes(name, 1))}
  </span>
}
