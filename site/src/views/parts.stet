// Small pieces that several screens draw.
import unicode

pub view CoverageBar(percent: Int) {
  <span class="coverage-bar">
    <span class="track"><span style.width="{percent}%"></span></span>
    "{percent}%"
  </span>
}

pub view AppIcon(name: Str, id: Int) {
  <span
    class="app-icon"
    aria-hidden="true"
    style.background-color="hsl({id % 360 * 137 + 95} 42% 40%)"
  >
    {unicode.upper(unicode.first_graphemes(name, 1))}
  </span>
}
