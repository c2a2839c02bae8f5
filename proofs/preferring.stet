// Carries what the choice among the best networks achieves over to the user's own preferences.

part of depends

// No best network of the search has fewer opposed links than the chosen one.
spec fn Study.is_closest(self, preferred: [FieldSet]) -> Bool {
  every rival: List<Family> {
    if @search.is_best(rival) {
      preferences.opposed_count(@families, @possible_parents, preferred)
        <= preferences.opposed_count(rival, @possible_parents, preferred)
    }
  }
}

proof fn choice_is_closest(study: Study, question: Question, preferred: [FieldSet]) {
  require study.is_of(question), study.has_chosen(), study.is_closest(preferred)
  require question.settings.are_preferred(preferred, question.records.fields)
  claim if logs_rise_to(question.records.size) { question.is_closest(study.families) }

  if logs_rise_to(question.records.size) {
    prove every rival: List<Family> {
      if question.is_answer(rival) {
        question.opposed_count(study.families) <= question.opposed_count(rival)
      }
    } by {
      answers_are_the_best(study.search, study.rules, question, study.families, rival)
      opposed_counts_agree(study, question, preferred, study.families)

      // The rival's links are counted the same way.
      opposed_counts_agree(study, question, preferred, rival)
    }
  }
}

proof fn opposed_counts_agree(
  study: Study,
  question: Question,
  preferred: [FieldSet],
  families: [Family],
) {
  require study.is_of(question), study.has_chosen(), logs_rise_to(question.records.size)
  require question.settings.are_preferred(preferred, question.records.fields)
  claim question.opposed_count(families)
    == preferences.opposed_count(families, study.possible_parents, preferred)

  prove every parent in 0..field_set.capacity {
    every child in 0..field_set.capacity {
      question.is_opposed(parent, child)
        == preferences.is_opposed(parent, child, study.possible_parents, preferred)
    }
  } by {
    opposed_agrees(study, question, preferred, parent, child)
  }
}

proof fn opposed_agrees(
  study: Study,
  question: Question,
  preferred: [FieldSet],
  parent: Field,
  child: Field,
) {
  require study.is_of(question), study.has_chosen(), logs_rise_to(question.records.size)
  require question.settings.are_preferred(preferred, question.records.fields)
  claim question.is_opposed(parent, child)
    == preferences.is_opposed(parent, child, study.possible_parents, preferred)

  if parent < study.rules.size and child < study.rules.size {
    reversal_is_possible(study.search, study.rules, question, study.families, parent, child)
  }
}
