// The names that members give. Earlier versions took any `scenario.Name`, and those stay as they
// were stored, so this rule is for new rows and isn't on the type.
import error
import unicode

pub fn is_allowed(name: Str) -> Bool { unicode.trim(name) == name and not name.has_controls() }

// Call this inside the write, so that a repeat of a request that an earlier version accepted still
// gets its first reply.
pub fn check(field: Str, name: Str) {
  if is_allowed(name) { return }
  reason =
    error.bad_request("a name can't begin or end with white space, or hold a control character")
  fail error.with_field(reason, field)
}

// The text of a link to a stored name, which would otherwise have nothing to click if it's blank.
pub fn link_text(name: Str) -> Str {
  is_blank = name.chars.all(c => c.is_space() or unicode.category(c) is :control)
  if is_blank { "(no name)" } else { name }
}

expect [" ", "\u{0}", "\u{a0}\n\u{7f} "].all(name => link_text(name) == "(no name)")
expect [" a", "a\nb", "\u{200b}"].all(name => link_text(name) == name)
