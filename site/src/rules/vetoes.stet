// What holds an email even if each of its values can be read.
import ./emails { Email }
import ./leftovers { says_canceled }
import ./reading { Draft }
import ./tokens

// `stop` is a position on the route.
pub type Veto = canceled(stop: Int, line: Int)

pub fn first_canceled(drafts: [Draft]) -> Veto? {
  claim (result is none) == every draft in drafts { draft.leftovers.canceled is none }

  for at, draft in drafts {
    if draft.leftovers.canceled is some(line) { return :canceled(at, line) }
  }

  none
}

// The lines that have the word, among the subject and the email's own.
pub fn cancel_mentions(email: Email) -> List<Int> {
  var found = List<Int>()
  for at, own in email.own {
    if says_canceled(tokens.tokenize(if email.is_subject(at) { email.lines[at] } else { own })) {
      found.push(at)
    }
  }

  found
}
