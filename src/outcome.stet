// The result of a survey, whether or not it's finished.

part of patchy

// What the values so far say about the total. The survey can go on afterward.
pub fn Survey.outcome(self) -> Outcome fails Overflow {
  claim if succeeds and result is :complete(found) { @are_the_clusters(found.clusters) }
  claim if succeeds and result is :incomplete(shortfall) and shortfall.provisional is some(found) {
    @are_the_clusters(found.clusters)
  }

  claim if succeeds and result is :incomplete(shortfall) {
    (shortfall.provisional is none)
      == (estimate.from_clusters failed Overflow {}
        or any unit in @starting_sample { @value_of(unit) is none })
  }

  claim if succeeds and result is :incomplete(shortfall) {
    has_no_repeats(shortfall.unmeasured) and every unit: Unit {
      shortfall.unmeasured.has(unit) == (@needs(unit) and @value_of(unit) is none)
    }
  }

  // Whatever the values, a survey that still needs one is reported as incomplete.
  claim (succeeds and result is :incomplete(_))
    == any unit: Unit { @needs(unit) and @value_of(unit) is none }

  findings = @findings(clusters => {
    estimate.from_clusters(clusters, @layout.unit_count, @starting_sample.size)
  })

  match take findings {
    :complete(found) => :complete(found)
    :incomplete(unmeasured, provisional) => :incomplete(Shortfall { unmeasured, provisional })
  }
}

// An outcome with either kind of estimate. Each kind of survey gives it a public type of its own.
type Findings<Found: Owned> =
  | complete(Found)
  | incomplete(unmeasured: List<Unit>, provisional: Found?)

// Chooses between a complete result, a provisional one, and an overflow.
fn Survey.findings<Found: Owned>(
  self,
  estimate_from: fn(take List<Cluster>) -> Found fails Overflow,
) -> Findings<Found> fails Overflow {
  unmeasured = @unmeasured()
  if not @is_starting_sample_measured() { return :incomplete(unmeasured, provisional: none) }

  found = estimate_from(@clusters()) catch e {
    if unmeasured.is_empty() { fail e }

    // The final figures may still fit, since a patch's weight falls as more of it is found.
    return :incomplete(unmeasured, provisional: none)
  }

  if unmeasured.is_empty() { :complete(found) } else { :incomplete(unmeasured, provisional: found) }
}

fn Survey.unmeasured(self) -> List<Unit> {
  @statuses.keys().filter(unit => @value_of(unit) is none and not @cut_off_requests.has(unit))
}

fn Survey.is_starting_sample_measured(self) -> Bool {
  not @starting_sample.any(unit => @value_of(unit) is none)
}
