// The figures and the verdict that both a saved round and one that's being typed show.
import icons { Icon }
import ../../share/changes
import ../../share/changes { Ground }
import ../../share/details { Currency }
import ../../share/margins { Comparison }
import ../../share/terms { Money, Side }
import ../../src/overview { Stage }
import ./wording { Measure }

// A change in value, colored by whether it's good for us.
pub view Effect(amount: Money, currency: Currency) {
  <span class="effect" class.gain={amount > 0} class.loss={amount < 0}>
    {wording.signed(amount, currency)}
  </span>
}

pub view Verdicts(comparison: Comparison, made_by: Side, currency: Currency) {
  <div class="verdicts">
    if comparison.by_margin is some(moves) {
      <VerdictBanner
        ground={changes.ground(moves)}
        made_by={made_by}
        measure={:margin}
        currency={currency}
      />
    }
    <VerdictBanner
      ground={changes.ground(comparison.by_net)}
      made_by={made_by}
      measure={:net_value}
      currency={currency}
    />
  </div>
}

view VerdictBanner(ground: Ground, made_by: Side, measure: Measure, currency: Currency) {
  live verdict = ground.verdict(made_by)
  live is_misleading = ground.is_misleading(made_by)

  <div
    class="verdict"
    class.gain={ground.shift() > 0}
    class.loss={ground.shift() < 0}
    class.misleading={@is_misleading}
  >
    <Icon name={if @is_misleading { icons.triangle_alert } else { icons.scale }}/>
    <div>
      <small class="under">"By {measure.noun}"</small>
      <strong>{wording.headline(@verdict, made_by)}</strong>
      <p>{wording.explanation(ground, made_by, measure, currency)}</p>
    </div>
  </div>
}

pub view Figure(label: Str, children: view()) { <div><dt>{label}</dt><dd>children()</dd></div> }

table tone(stage: Stage) -> Literal {
  :awaiting_approval => "warning"
  :sent_back         => "danger"
  :approved          => "primary"
  :agreed            => "success"
  else               => ""
}

pub view StageBadge(stage: Stage) { <span class="badge {tone(stage)}">{stage.label}</span> }

// A browser may end a line between a minus and a currency's sign, and a loss then reads as a gain.
pub view Sentence(text: Str) {
  for i, word in text.words().list() key i {
    if i > 0 { " " }
    if word.starts_with("−") { <span class="amount">{word}</span> } else { "{word}" }
  }
}
