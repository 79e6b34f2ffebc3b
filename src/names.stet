// The names that members give. Earlier versions took any `scenario.Name`, and those stay as they
// were stored, so this rule is for new rows and isn't on the type.
import unicode

pub fn is_allowed(name: Str) -> Bool { unicode.trim(name) == name and not name.has_controls() }
