import ./days { EnteredDays }
import ./item { Item, Wording }
import ./sprint { dates }

// Design, Backend and QA have 5 days each. Each item is what it needs of those three.
fn outcome_for(ranked: [(EnteredDays, EnteredDays, EnteredDays)]) -> Outcome {
  specialties: List<Specialty> = [
    Specialty { id: "design", name: "Design" },
    Specialty { id: "backend", name: "Backend" },
    Specialty { id: "qa", name: "QA" },
  ]
  outcome_of(Plan {
    sprint: Sprint { number: 1, goal: "", dates: dates("2027-03-08", "2027-03-19") },
    specialties,
    contributions: specialties.map(one => Contribution {
      person_id: one.id,
      name: "Bo",
      specialty_id: one.id,
      days: 5,
    }),
    items: ranked.map(((design, backend, qa)) => {
      var estimate = Map<Text, EnteredDays>()
      estimate["design"] = design
      estimate["backend"] = backend
      estimate["qa"] = qa
      Item { id: "", wording: Wording { title: "Refunds" }, author: "Bo", estimate }
    }),
    revision: 0,
  })
}

test "the cutoff is after the last item that's taken, whatever was passed over above it" {
  expect outcome_for([(6, 0, 0), (0, 0, 0), (5, 0, 0), (1, 0, 0)]).lines_above_cutoff() == 3
  expect outcome_for([(1, 0, 0), (1, 0, 0)]).lines_above_cutoff() == 2
  expect outcome_for([(6, 0, 0), (0, 0, 0)]).lines_above_cutoff() == 0
  expect outcome_for([]).lines_above_cutoff() == 0
}

test "specialties are named as they first fell short, and in the team's order if that's a tie" {
  expect outcome_for([(0, 0, 6), (6, 6, 0), (0, 0, 6)]).ran_out() == ["QA", "Design", "Backend"]
}

test "a specialty ran out if it fell short, and not if it was only used up" {
  shown = outcome_for([(5, 1, 0), (0, 4.1, 0), (0, 9, 1)])
  expect shown.ran_out() == ["Backend"]
  expect ["design", "backend", "qa"].map(id => shown.held_back_by(id)) == [0, 2, 0]
}

test "an outcome isn't within its days if it overdraws a specialty that it doesn't list" {
  var shown = outcome_for([(0, 0, 5), (0, 0, 0.1)])
  shown.specialties.truncate(2)
  expect shown.is_within_days()
  shown.lines[1].verdict = :taken
  expect not shown.is_within_days()
}
