// Lists what a change would lose and gain, before it's made.
import icons { Icon }
import ../rules/coverage { Effect, Target, points }

// A phrase, and some of the markets where it's lost or gained.
pub data Line { phrase: Text, targets: List<Target>, note: Text? = none }

pub view EffectPreview(effect: Effect) {
  <div class="effect"><Gains targets={effect.gained}/><Losses lines={by_phrase(effect.lost)}/></div>
}

// For a change that can gain hundreds of phrases, which would bury its losses.
pub view LossesFirst(lost: [Line], gained: [Target]) {
  <div class="effect"><Losses lines={lost}/><Gains targets={gained}/></div>
}

view Gains(targets: [Target]) {
  if targets.is_empty() { return }
  <div class="gained"><Lines verb="Gains" sign="+" lines={by_phrase(targets)}/></div>
}

view Losses(lines: [Line]) {
  if lines.is_empty() {
    <p class="no-loss"><Icon name={icons.shield_check}/>"No phrase is lost in any market."</p>
  } else {
    <div class="lost"><Lines verb="Loses" sign="−" lines={lines}/></div>
  }
}

view Lines(verb: Str, sign: Str, lines: [Line]) {
  <p class="total">
    "{verb} {lines.sum(line => points(line.targets)).with_noun("point", "points")}"
  </p>
  <ul>
    for line in lines key (line.phrase, line.targets[0].market.id) {
      <li>
        <span>{line.phrase}</span>
        <small>{line.targets.map(target => target.market.name).join(", ")}</small>
        <b>"{sign}{points(line.targets).with_commas()}"</b>
        if line.note is some(note) { <em>{note}</em> }
      </li>
    }
  </ul>
}

fn by_phrase(targets: [Target]) -> List<Line> {
  var groups = Map<Text, List<Target>>()
  for target in targets {
    groups.get_or_insert(target.phrase.wording.text, []).push(target)
  }

  var lines = List<Line>()
  for phrase, group in take groups { lines.push(Line { phrase, targets: group }) }
  lines
}
