// The answer for a pair, as the user gets it.
import ./names { Names }
import ./rulings { Actor, Ruling }

// The severity is the outcome's position in the definition, so a larger one is worse.
pub data Verdict { outcome: Text, severity: Size, actor: Actor }

// Returns the verdict for the same two items in the other order.
pub fn Verdict.swapped(self) -> Verdict { Verdict { ..self, actor: @actor.swapped() } }

pub fn of(ruling: Ruling, outcomes: Names) -> Verdict {
  require ruling.severity < outcomes.all.size
  claim result.severity == ruling.severity and result.actor == ruling.actor
  claim result.outcome == outcomes.name(ruling.severity)

  Ruling { severity, actor } = ruling
  Verdict { outcome: outcomes.name(severity), severity, actor }
}

pub spec fn ruling_in(answer: Verdict?) -> Ruling? {
  Verdict { severity, actor, .. } = try answer
  Ruling { severity, actor }
}
