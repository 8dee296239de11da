// Lists what a change would lose and gain, before it's made.
import icons { Icon }
import ../rules/coverage { Effect, Target, points }

pub view EffectPreview(effect: Effect) {
  <div class="effect">
    if not effect.gained.is_empty() {
      <div class="gained"><Targets verb="Gains" sign="+" targets={effect.gained}/></div>
    }
    if effect.lost.is_empty() {
      <p class="no-loss"><Icon name={icons.shield_check}/>"No phrase is lost in any market."</p>
    } else {
      <div class="lost"><Targets verb="Loses" sign="−" targets={effect.lost}/></div>
    }
  </div>
}

view Targets(verb: Str, sign: Str, targets: [Target]) {
  <p class="total">"{verb} {points(targets).with_noun("point", "points")}"</p>
  <ul>
    for phrase, group in by_phrase(targets) {
      <li>
        <span>{phrase}</span>
        <small>{group.map(target => target.market.name).join(", ")}</small>
        <b>"{sign}{points(group).with_commas()}"</b>
      </li>
    }
  </ul>
}

fn by_phrase(targets: [Target]) -> Map<Text, List<Target>> {
  var groups = Map<Text, List<Target>>()
  for target in targets {
    groups.get_or_insert(target.phrase.wording.text, []).push(target)
  }

  groups
}
