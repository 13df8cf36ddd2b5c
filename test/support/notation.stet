// A short way to write questions, for both the scripts and the tests.
import factstore { Clause, Term }

// Reads patterns such as "$t, has, _; $t, lies in, Utrecht".
pub fn patterns_in(text: Str) -> List<Clause> {
  require text.split(';').all(pattern => pattern.count(",") == 2)

  text.split(';').map(pattern => {
    terms = pattern.split(',').map(word => term_in(word.trim()))
    (terms[0], terms[1], terms[2])
  })
}

fn term_in(word: Str) -> Term {
  if word.strip_prefix("$") is some(label) { return :unknown(label) }
  if word == "_" { :blank } else { :name(word) }
}
