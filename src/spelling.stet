// Gives each language one spelling throughout a consultation, and keeps the spellings that were
// printed when a plan is revised. After that, languages and interpreters can be compared with `==`.
import ./consultation { Consultation }
import ./input { key_of, name_key }

// Each language gets the spelling that it has first: among the interpreters, then the spare cards,
// and then the participants.
pub fn spell_alike(edit event: Consultation) { respell_languages(edit event, preferred: []) }

// Does the same for a revision, where no paper may depend on who's now listed first, or how.
pub fn spell_as_printed(edit event: Consultation, printed: Consultation) {
  respell_languages(edit event, preferred: languages_of(printed))
  respell_interpreters(edit event, printed)
}

fn languages_of(event: Consultation) -> List<Text> {
  event.interpreters.map(interpreter => interpreter.language)
    + event.spare_orders.filter_map(order => order.needs.language)
    + event.participants.filter_map(participant => participant.needs.language)
}

fn respell_languages(edit event: Consultation, preferred: [Text]) {
  var spellings = Map.of(preferred, language => (key_of(language), language))
  for edit interpreter in event.interpreters { respell(edit interpreter.language, edit spellings) }
  for edit order in event.spare_orders {
    if edit order.needs.language is some(language) { respell(edit language, edit spellings) }
  }

  for edit participant in event.participants {
    if edit participant.needs.language is some(language) { respell(edit language, edit spellings) }
  }
}

fn respell(edit language: Text, edit spellings: Map<Text, Text>) {
  language = spellings.get_or_insert(key_of(language), language)
}

// An interpreter is matched by language too, so the languages have to be respelled first.
fn respell_interpreters(edit event: Consultation, printed: Consultation) {
  names = Map.of(printed.interpreters, was => ((name_key(was.name), was.language), was.name))
  for edit interpreter in event.interpreters {
    interpreter.name = names.get((name_key(interpreter.name), interpreter.language)) else continue
  }
}
