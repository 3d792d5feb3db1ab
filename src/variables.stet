// Checks that a snippet has the variables that it needs.
import ./errors { missing }
import ./form { Form }

// Fails with the first variable that's missing, if there is one.
pub fn check_supplied(form: Form) {
  for variable in form.snippet.variables {
    if variable.notation == :braced and not form.supplied.has(variable.name) {
      fail missing(form.source, variable.offset, variable.name)
    }
  }
}
