// Lists what a change would lose and gain, before it's made.
import icons { Icon }
import ../rules/coverage { Effect, Target, points }
import ../rules/listings { Listing }
import ../rules/releases { would_cover }

pub view EffectPreview(effect: Effect) {
  <div class="effect"><Gains targets={effect.gained}/><Losses targets={effect.lost}/></div>
}

// A release can gain hundreds of phrases, so its losses come first.
pub view ReleaseEffect(effect: Effect, unticked: [Listing]) {
  <div class="effect">
    <Losses targets={effect.lost} unticked={unticked}/>
    <Gains targets={effect.gained}/>
  </div>
}

view Gains(targets: [Target]) {
  if targets.is_empty() { return }
  <div class="gained"><Targets verb="Gains" sign="+" targets={targets} unticked={[]}/></div>
}

view Losses(targets: [Target], unticked: [Listing] = []) {
  if targets.is_empty() {
    <p class="no-loss"><Icon name={icons.shield_check}/>"No phrase is lost in any market."</p>
  } else {
    <div class="lost"><Targets verb="Loses" sign="−" targets={targets} unticked={unticked}/></div>
  }
}

view Targets(verb: Str, sign: Str, targets: [Target], unticked: [Listing]) {
  <p class="total">"{verb} {points(targets).with_noun("point", "points")}"</p>
  <ul>
    for line, group in by_line(targets, unticked) {
      <li>
        <span>{line.phrase}</span>
        <small>{group.map(target => target.market.name).join(", ")}</small>
        <b>"{sign}{points(group).with_commas()}"</b>
        if not line.languages.is_empty() {
          <em>"Ticking {line.languages.join(" or ")} would keep it."</em>
        }
      </li>
    }
  </ul>
}

// A phrase's markets share a line, unless different listings would cover it in them.
data Line { phrase: Text, languages: List<Text> }

fn by_line(targets: [Target], unticked: [Listing]) -> Map<Line, List<Target>> {
  var groups = Map<Line, List<Target>>()
  for target in targets {
    line = Line { phrase: target.phrase.wording.text, languages: would_cover(unticked, target) }
    groups.get_or_insert(line, []).push(target)
  }

  groups
}
