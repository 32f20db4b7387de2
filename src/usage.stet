// Finds the templates that no sentence uses.
import ./phrases { Phrases }
import ./plans { BoundScenario, BoundSentence }

// The rivals for an ambiguous sentence count as used, since at least one of them is needed.
pub fn find_unused<Tag: Owned>(known: Phrases<Tag>, scenarios: [BoundScenario<Tag>]) -> List<Text> {
  claim are_the_unused(known, scenarios, result)

  var used = Set<Text>()
  for done, scenario in scenarios {
    invariant every template: Text { used.has(template) == is_used(scenarios[..done], template) }

    add_used(edit used, scenario.steps)
    add_used(edit used, scenario.cleanup)
  }

  known.templates().filter(template => not used.has(template))
}

fn add_used<Tag: Owned>(edit used: Set<Text>, all: [BoundSentence<Tag>]) {
  claim every template: Text {
    used.has(template) == ((old used).has(template) or is_used_by_one(all, template))
  }

  for bound in all {
    match bound.binding {
      :bound(step) => used.add(step.template)
      :undefined => {}
      :ambiguous(rivals) => used.extend(rivals)
      :mismatched(template, _) => used.add(template)
    }
  }
}

pub spec fn are_the_unused<Tag: Owned>(
  known: Phrases<Tag>,
  scenarios: [BoundScenario<Tag>],
  listed: [Text],
) -> Bool {
  listed == known.templates().filter(template => not is_used(scenarios, template))
}

spec fn is_used<Tag: Owned>(scenarios: [BoundScenario<Tag>], template: Text) -> Bool {
  any scenario in scenarios {
    is_used_by_one(scenario.steps, template) or is_used_by_one(scenario.cleanup, template)
  }
}

spec fn is_used_by_one<Tag: Owned>(all: [BoundSentence<Tag>], template: Text) -> Bool {
  any each in all {
    match each.binding {
      :bound(step) => step.template == template
      :undefined => false
      :ambiguous(rivals) => rivals.has(template)
      :mismatched(chosen, _) => chosen == template
    }
  }
}
