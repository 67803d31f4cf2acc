// How things are named. Names are lower case, so that nothing has two spellings.
import ./limits

// The name of a computer, a group, a counter or a freeze.
pub type Name = Text where is_name(it)

// Some computers, in order and with none twice.
pub type Names = List<Name> where it.size > 0 and every i in 1..it.size { it[i - 1] < it[i] }

// Something that a computer depends on: an application, "app:NAME", or a peripheral, "device:NAME".
pub type Need = Text where is_need(it)

fn is_name(text: Str) -> Bool {
  1 <= text.size <= limits.max_name_size
    and text.bytes.all(c => c is 'a'..='z' | '0'..='9' | '-' | '_' | '.' | '+')
}

fn is_need(text: Str) -> Bool {
  (text.strip_prefix("app:") else text.strip_prefix("device:")) is some(name) and is_name(name)
}
